# Reviews

## 2027-01-08, at f4e6303

I ran the built program against a scripted portal. I tried 28 texts at the edge of "nothing to
translate", and such lines with limits, marks, corrections, open orders and edits back. I also tried
odd file names, links, a pipe, malformed deliveries, refusals, redirects, a hung call, folders that
vanish, a restored backup and large imports. 120 edits, with kills and 30% of calls failing, ended
with every line right and none billed twice. I found no bug in the rule for lines with nothing to
translate. I didn't try a full disk, a power cut or setting the clock.

Unless a case says otherwise, anna offers de, lines are Liv's with no context, and the options are
`--settle 1s --batch-every 1s --poll-every 500ms`.

### Bugs, worst first

1. **One mark on an imported translation keeps outdated text published for minutes.**
   - Input: anna offers de, en, es and fr, and `--settle` is 1h. Each of 2,000 conversations has the
     line "Hej då.", and z.json has "Halt!". Each language's import.json has an entry for every
     line: right "Tschüs." 2,000 times, and right "Stopp!" once. When all is published, de/typo.json
     marks "Tschüs." wrong. 30 s after that has taken effect, z's line is reworded to "Stanna!".
   - Right: each change shows in a few seconds (rules 1 and 11, and README.md's "every two
     seconds"). With the entry given once in each import, they took 2.6 s and 0.3 s.
   - Seen: the marked text took **197 s** to go from all files. The stall then came back, and the
     unrelated "Stopp!" stayed published for **131 s** after its edit. With 1,000 conversations and
     entries, the mark took 24 s.

2. **If the dialogue folder goes out of reach during a scan, published files are deleted.**
   - Input: 1,000 conversations of 20 lines are translated and published. Stop the worker, reword
     the first conversation, and start it with `--settle 1h`. As soon as that one's published file
     changes, rename the dialogue folder, as if its share had dropped.
   - Right: all 1,000 files stay. NOTES.md says "While the dialogue folder can't be listed, …
     published files stay as they are".
   - Seen: **830 of the 1,000 were deleted,** and their conversations logged as changed. The files
     came back only when the folder did. The window is short: 12 renames at random times, under an
     idle worker, deleted nothing.

3. **After a backup is restored, a removed or broken conversation stays published.**
   - Input: back up the data folder. Add a.json ("Hej") and b.json ("Nej"), and let both be
     translated. Stop the worker, and restore the backup. Remove a.json, reword b's line to "Ja" with
     a stray comma in the JSON, and start the worker.
   - Right: both published files go. NOTES.md says "If a conversation's file is removed or can't be
     read, its published files are removed", and b's translation is outdated (rule 1).
   - Seen: both still had their old translations after 65 s, and nothing was logged about a.
     Likewise, with no backup involved, a removed conversation's published file that was copied back
     was still there after 62 s.

4. **One delivery that isn't UTF-8 freezes its whole order.** This needs a faulty portal.
   - Input: "Hej" and "Nej" are on order. The portal lists item 1 as "Grüße" in Latin-1 bytes, item
     2 as "Nein", and `"canceled": true`.
   - Right: "Nein" is published, and "Hej" is ordered again. README.md says that a malformed
     delivery "is logged and ignored".
   - Seen: the log says "must be JSON in UTF-8". Both lines stay null, and the cancellation is missed.

5. **A very long line id stops the whole worker, at every start.** This is unlikely, short of a
   paste into the wrong field.
   - Input: a line "Hej" whose id is 9,000 x's.
   - Right: it's ordered, or just its file is refused. No limit on ids is given.
   - Seen: once the line settles, the worker exits with 1, saying "an index key can't be longer than
     8192 bytes". A restart does the same, and the error doesn't name the file.

### For the owner to decide

README.md or NOTES.md allows each of these. I saw each happen, and each could hurt a user.

Wrong or missing text:
- **Swedish is published in every language** for a line that's all one placeholder, such as
  `{n, plural, one {ett äpple} other {# äpplen}}`. It isn't ordered, and nothing is logged.
- A translator can't mend an accepted line. After "Halo", attempt 2's "Hallo" is silently ignored.
- A misspelled field in a review leaves the text that it marks published, and holds every order in
  its language. A typo in a conversation's file takes all of its translations out of the game.
- While the dialogue folder can't be listed, an edited line keeps its outdated translation.
- Once a language's last translator has left, its new lines stay null, and nothing is logged.

Money:
- **If a language's review folder is missing for a few seconds,** its marked texts are published
  again, and a batch in that time orders its imported lines, with no wait to settle.
- Orders saved during a portal outage are all sent after it. "Ett", reworded to "Två" and then to
  "…", was billed for both old wordings.
- A line is ordered twice if a good attempt and then a faulty one come between two polls, and the
  order is then canceled.
- A line is ordered twice if it's copied with a tighter limit while on order, the copy is reworded
  while a longer translation comes, and it's then edited back (rule 9's exception).

Work that's stuck:
- **A line that no translation could fit is still ordered.** `{player_name}` with `max_length` 12 is
  billed as a word, sent back as 13 characters, and ordered again when that order is canceled. This
  bears on NOTES.md's first open question.
- ". . ." that's on order, but now published as it is, keeps other work waiting for its three words
  of room, and its translator is chased for it. That's the second open question.
- If a file is renamed while on order, and its limit then raised from 3 to 30, a delivery is still
  sent back with "the limit is 3".
- An order that the portal answers with 404 keeps its lines and its translator's room, and gets no
  reminder. Only the portal can end it.
- A canceled line that two conversations share goes straight back to the same translator, if the
  other translator has no room yet.

## 2027-01-08, second review, at 8668ad8

The code is as it was for the review above, so its bugs stand, and I looked elsewhere. With the same
defaults, I tried changes while a batch is being drafted, edits to thousands of conversations that
are on order, 60,000 lines with hints, and 8,000 review files. These showed no bug: 32 SIGTERMs
while starting or publishing (no file was lost), folders and a link replaced in use, a journal cut
short, 300 translators, names that begin alike, a file name that isn't UTF-8, a path in PORTAL_URL
and very long intervals. A limit on file size stood in for a full disk. I didn't try a power cut or
setting the clock.

### Bugs, worst first

In each, anna offers de, en, es and fr, and has room for everything.

1. **Editing many conversations after a change to their shared lines' limits keeps outdated text
   published for minutes,** if those lines are on order. No review is involved.
   - Input: z.json's "Halt!" is translated and published. Each of 3,000 conversations has a line of
     its own, and "Ja.", "Nej." and "Hej då." with `max_length` 40. All are on order. Restart with
     the default intervals, raise every 40 to 50, and let that be seen, which takes 5 s. Then add
     "!" to each conversation's own line, and 3 s later reword z's line to "Stanna!".
   - Right: z's translation goes in a few seconds (rule 1, and README.md's "every two seconds").
     With the limits left at 40, it took 4.5 s.
   - Seen: it stayed for **200 s**. With a second raise in place of the "!", it stayed for 178 s, or
     16 s with 1,000 conversations.

2. **A good delivery is sent back for a limit that was lifted while its batch was being drafted.**
   This needs a batch that's large enough to outlast two edits.
   - Input: 1,000 conversations have 20 lines each, "Du har hittat sak0x0." and so on, and each
     language's import.json has corrections for the first 500. a.json has "Hej", and b.json has
     "Hej" with `max_length` 3. Let all be seen with `--settle 1h`, and restart with `--settle 1s`.
     The first orders now take about 16 s. After 4 s, raise b's limit to 30. Once that's logged,
     reword b's line to "Nej", and see that logged too. When a's "Hej" is ordered, deliver "Hallo".
   - Right: a shows "Hallo", since b's limit was lifted while it had that source (rule 7). It does
     if the same edits come after the order.
   - Seen: it's sent back with **"it has 5 characters, but the limit is 3"**, and a stays null.

3. **Orders are made while the dialogue folder can't be listed.** The harm is small, since their
   text had settled.
   - Input: the 1,000 conversations and the restart of bug 2. After 4 s, rename the dialogue folder.
   - Right: nothing is ordered. NOTES.md says "While the dialogue folder can't be listed, no order
     is made".
   - Seen: the worker logged that it couldn't list the folder. 12 s later, it sent the first of 40
     orders, for 160,000 words in all.

### For the owner to decide

I saw each of these happen. README.md and NOTES.md allow them or don't say, but each could hurt.

Work that's stuck:
- **One conversation that the portal always refuses holds up all that share its order.** With a 422
  for any order that has b's line, 38 orders in a row were refused. The good conversations a and c
  were packed with b each time, and never translated. The log gives neither the conversations nor
  the portal's reason.
- One line that's never delivered can idle a translator. With capacity 5 and one word on order, a
  five-word conversation waits, and so does a later one of one word. The wait isn't logged.
- A broken file holds up another conversation's line. old.json had "Hej" with limit 3, and broke.
  a's "Hej" was then ordered with no limit, and "Hallo" was neither accepted nor sent back. The log
  names the broken file, but doesn't say that a delivery waits for it.
- A hung call holds up that translator's other orders for 30 s. Behind four such orders, a good
  delivery took 120 s to be published.
- A status with `"canceled": null`, or with no `deliveries`, is logged and ignored whole, with its
  deliveries or its cancellation. A delivery for an item that the order never had isn't even logged.

Wrong or missing text:
- **These are ignored with nothing logged:** a conversation in a subfolder (act1/gate.json) or named
  B.JSON, a review in de/act1/ or in pt-br/ for pt-BR, and a review whose source matches no line,
  as when its "å" is decomposed. So a marked text was published, and imported lines were billed.
- **A stop leaves marked text published.** After SIGTERM just as a mark was logged, the worker
  exited with 0, and 997 of 1,000 files still had the text. Comparing each `source`, as README.md
  tells a game build to, doesn't catch that.
- If saving a delivery is what first finds the disk full, the worker exits without a last look for
  edits. A line that was reworded just before kept its outdated translation.
- These deliveries are published: the Swedish source unchanged, a text with a NUL in it, U+2800 (a
  blank Braille cell) alone, and `Du hast %s <b>Münzen` for `Du har %d <b>mynt</b>`.

Money and orders:
- **A mistyped `--data` sets published translations to null, and orders everything again,** after a
  warning in the log. With `DATA_THERE=1` it refuses to start, but README.md doesn't mention that.
  Nor does it give exit code 4, for a damaged journal.
- A conversation that nobody edited can be split over two orders. z shared "Hej" with a, which was
  edited during the drafting. z's first order showed "Hej" with neither an item nor a translation,
  and the next batch ordered it.
