stet 55 sha384:26ddffcae810c9e652173bd82c143449b901fbec22662ef3d37be99e9c436ea6b13803723d2f2c6d0cbd96cded67af8a

// All that this program may access. If its code needs more, stet check says what to add.
limits src/main.stet
  may read $--dialogue, $--reviews, $--translators, $BACKUP_SENT
  may edit $--data, $--published
  may connect to $PORTAL_URL with PORTAL_TOKEN
  only src/published_folder may use io.save
  only src/watcher may use src/published_folder.stet except src/published_folder.PublishedFolder.new
  only src/portal may use network
