// Which length limits a delivery has to fit, when its lines change while it's on order.
import server/scenarios { Peers, consistently, remove_file, wait, write_file }
import /src/dialogue { MaxLength }
import /src/main { in_studio }
import ./helpers/disk_changes { FolderLoss }
import ./helpers/fake_portal { FakePortal }
import ./helpers/game_files { published, write_limited, write_lines }
import ./helpers/starts { a_moment, a_while, start_and_order, start_worker }
import ./helpers/translators { hand_in, rejection }

with Peers = FakePortal {}

test "a raised limit lets the next attempt pass, but not the one that was sent back"
    with scenarios {
  in_studio(() => {
    write_limited("shop", 4)
    _ = start_and_order()
    hand_in("Kaufen")
    write_limited("shop", 10)
    expect consistently(a_while, () => published("de", "shop") == "-")

    hand_in("Kaufen")
    expect published("de", "shop") == "Kaufen" and Peers.billed_in("de") == ["Köp"]
    expect Peers.sent_back == [rejection(1, "it has 6 characters, but the limit is 4")]
  })
}

test "a limit that was removed while the worker was stopped no longer counts" with scenarios {
  in_studio(() => {
    write_limited("shop", 4)
    start_and_order().signal(:term)
    write_limited("shop", none)
    _ = start_worker()
    wait(a_moment)
    hand_in("Jetzt einkaufen")
    expect published("de", "shop") == "Jetzt einkaufen" and Peers.sent_back.is_empty()
  })
}

test "a delivery is sent back with the current limit, whether it rose or fell" with scenarios {
  in_studio(() => {
    (ordered, current, long, reason, short) = each(
      (4, 6, "Einkaufen", "it has 9 characters, but the limit is 6", "Kaufen"),
      (10, 4, "Kaufen", "it has 6 characters, but the limit is 4", "Kauf"),
    )

    write_limited("shop", ordered)
    _ = start_and_order()
    write_limited("shop", current)
    hand_in(long)
    hand_in(short)
    expect Peers.sent_back == [rejection(1, reason)] and published("de", "shop") == short
  })
}

test "a lowered limit has a line ordered again only if its translation no longer fits"
    with scenarios {
  in_studio(() => {
    write_limited("shop", none)
    _ = start_and_order()
    hand_in("Kaufen")
    write_limited("shop", 6)
    wait(a_while)
    expect published("de", "shop") == "Kaufen" and Peers.billed_in("de") == ["Köp"]

    write_limited("shop", 5)
    expect consistently(a_while, () => published("de", "shop") == "-")
    hand_in("Kauf")
    expect published("de", "shop") == "Kauf" and Peers.billed_in("de") == ["Köp", "Köp"]
  })
}

test "a limit that no delivery could meet can be mended on the same order" with scenarios {
  in_studio(() => {
    text = `{player_name}!`
    write_limited("shop", 10, text)
    _ = start_and_order()
    write_limited("shop", 20, text)
    hand_in("Hallo!", text)
    hand_in(text, text)
    expect Peers.sent_back == [rejection(1, `it has fewer of {player_name} than the source`)]
    expect published("de", "shop") == text
  })
}

test "lines that share an item each have to make room" with scenarios {
  in_studio(() => {
    write_limited("inn", 5)
    write_limited("shop", 4)
    _ = start_and_order()
    write_limited("shop", 10)
    hand_in("Kaufen")
    write_limited("inn", 10)
    hand_in("Kaufen")
    expect Peers.sent_back == [rejection(1, "it has 6 characters, but the limit is 5")]
    expect published("de", "shop") == "Kaufen" and published("de", "inn") == "Kaufen"
  })
}

test "a reworded line keeps its limit, across a restart, so that editing it back is free"
    with scenarios {
  in_studio(() => {
    write_limited("inn", 10)
    write_limited("shop", 4)
    worker = start_and_order()
    write_limited("shop", 4, "Sälj")
    if each(false, true) {
      worker.signal(:kill)
      _ = start_worker()
    }

    hand_in("Kaufen")
    hand_in("Kauf")
    write_limited("shop", 4)
    wait(a_while)
    expect Peers.sent_back == [rejection(1, "it has 6 characters, but the limit is 4")]
    expect published("de", "shop") == "Kauf" and published("de", "inn") == "Kauf"
    expect Peers.billed_in("de").count(text => text == "Köp") == 1
  })
}

test "a reworded line keeps a limit that was lowered while it was on order" with scenarios {
  in_studio(() => {
    write_limited("shop", 10)
    worker = start_and_order()
    write_limited("shop", 4)
    write_limited("shop", 4, "Sälj")
    worker.signal(:kill)
    _ = start_worker()
    hand_in("Kaufen")
    hand_in("Kauf")
    write_limited("shop", 4)
    wait(a_while)
    expect Peers.sent_back == [rejection(1, "it has 6 characters, but the limit is 4")]
    expect published("de", "shop") == "Kauf"
    expect Peers.billed_in("de").count(text => text == "Köp") == 1
  })
}

test "a line whose id is changed keeps a limit that was raised while it was on order"
    with scenarios {
  in_studio(() => {
    text = `{player_name}!`
    write_limited("shop", 10, text)
    _ = start_and_order()
    write_limited("shop", 20, text)
    write_limited("shop", 20, text, id: "new")
    hand_in(text, text)
    wait(a_while)
    expect Peers.sent_back.is_empty() and published("de", "shop") == text
    expect Peers.billed_in("de") == [text]
  })
}

test "a delivery that waited for a restart is held to the limit that was saved meanwhile"
    with scenarios {
  in_studio(() => {
    write_limited("shop", 4)
    start_and_order().signal(:term)
    write_limited("shop", 10)
    hand_in("Kaufen")
    for number in 0..100 { write_lines("{number}", ["Hej"]) }  // The first scan takes a while.
    _ = start_worker()
    wait(a_moment)
    expect Peers.sent_back.is_empty() and published("de", "shop") == "Kaufen"
  })
}

test "a typo in the file doesn't bring back a limit that was raised" with scenarios {
  in_studio(() => {
    write_limited("shop", 4)
    _ = start_and_order()
    write_limited("shop", 10)
    write_file("dialogue/shop.json", `{"lines": [`)
    wait(3s)
    hand_in("Kaufen")
    write_limited("shop", 10)
    wait(a_moment)
    expect Peers.sent_back.is_empty() and published("de", "shop") == "Kaufen"
  })
}

test "a typo in the file doesn't hide a limit that was lowered" with scenarios {
  in_studio(() => {
    write_limited("shop", none)
    _ = start_and_order()
    write_limited("shop", 4)
    write_file("dialogue/shop.json", `{"lines": [`)
    wait(3s)
    hand_in("Kaufen")
    write_limited("shop", 4)
    wait(a_while)
    expect Peers.billed_in("de") == ["Köp"]
    expect Peers.sent_back == [rejection(1, "it has 6 characters, but the limit is 4")]
  })
}

test "a broken file holds up only a rejection for its limit, and only until it's removed"
    with scenarios {
  in_studio(() => {
    write_limited("shop", 4)
    _ = start_and_order()
    write_file("dialogue/shop.json", "")
    wait(3s)
    hand_in("")
    hand_in("Kaufen")
    expect Peers.sent_back == [rejection(1, "the translation is blank")]

    remove_file("dialogue/shop.json")
    wait(a_moment)
    expect Peers.sent_back[1..] == [rejection(2, "it has 6 characters, but the limit is 4")]
  })
}

test "a broken file holds up no rejection for a limit that another line still has" with scenarios {
  in_studio(() => {
    write_limited("inn", 4)
    write_limited("shop", 4)
    _ = start_and_order()
    write_file("dialogue/inn.json", "")
    wait(3s)
    hand_in("Kaufen")
    expect Peers.sent_back == [rejection(1, "it has 6 characters, but the limit is 4")]
  })
}

test "a delivery that waits for a broken file outlasts its order's cancellation" with scenarios {
  in_studio(() => {
    write_lines("gate", ["Hej"])
    write_limited("shop", 4)
    worker = start_and_order()
    write_file("dialogue/shop.json", `{"lines": [`)
    wait(3s)
    hand_in("Kaufen")
    Peers.cancel_all()
    wait(a_while)
    expect Peers.billed_in("de") == ["Köp", "Hej"]  // The order's other line doesn't wait.

    write_limited("shop", 10)
    wait(a_while)
    expect published("de", "shop") == "Kaufen" and Peers.billed_in("de") == ["Köp", "Hej"]
    expect worker.stderr().count("canceled by the portal") == 2  // Once for each language.
  })
}

type Outage = stopped | folder_out_of_reach | broken_file | broken_file_and_restart

test "whatever hides an edit for a while, a delivery is held to the edited limit" with scenarios {
  set_time_limit(120s)
  in_studio(() => {
    outage = each(Outage.all)
    current: MaxLength? = each(3, 4, 5, 6, none)
    write_limited("shop", 4)
    var worker = start_and_order()
    if outage is :broken_file | :broken_file_and_restart {
      write_file("dialogue/shop.json", `{"lines": [`)
      wait(3s)
    }

    if outage is not :broken_file { worker.signal(:kill) }
    if outage is :folder_out_of_reach { FolderLoss.renamed.begin() }
    if outage is :folder_out_of_reach | :broken_file_and_restart { worker = start_worker() }
    hand_in("Kaufen")
    if outage is :folder_out_of_reach {
      worker.signal(:kill)
      FolderLoss.renamed.end()
    }

    write_limited("shop", current)
    if outage is :stopped | :folder_out_of_reach {
      for number in 0..100 { write_lines("{number}", ["Hej"]) }  // The first scan takes a while.
      worker = start_worker()
    }

    wait(a_moment)
    if current is some(limit) and limit < 6 {
      expect Peers.sent_back == [rejection(1, "it has 6 characters, but the limit is {limit}")]
      expect published("de", "shop") == "-"
    } else {
      expect Peers.sent_back.is_empty() and published("de", "shop") == "Kaufen"
    }
  })
}
