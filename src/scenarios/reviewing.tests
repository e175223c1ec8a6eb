// Reviewers' corrections and marks.
import json
import server/scenarios { Peers, consistently, set_disk_fault, wait, write_file }
import /src/main { in_studio }
import /src/reviews { Review }
import /src/samples { correction, mark }
import ./helpers/disk_changes { deny, rename }
import ./helpers/fake_portal { FakePortal }
import ./helpers/game_files { published, remove_review, write_limited, write_lines, write_review }
import ./helpers/starts {
  a_moment, a_while, start_and_order, start_and_publish, start_worker, with_reviews,
}
import ./helpers/translators { hand_in, hand_in_owed, hire, orders_in, rejection }

with Peers = FakePortal {}

test "a correction is published for just its source and language, until it's removed"
    with scenarios {
  in_studio(() => {
    write_lines("inn", ["Hej"])
    write_file("dialogue/mill.json", `{"lines": [{"id": "0", "speaker": "Vakt", "text": "Hej"}]}`)
    _ = start_and_publish(["gate"], with_reviews, german: "Halo")
    names = ["gate", "inn", "mill"]
    write_review("1", [correction("Hallo")])
    expect names.map(name => published("de", name)) == ["Hallo", "Hallo", "Halo"]
    expect names.all(name => published("fr", name) == "Salut")

    remove_review("1")
    expect consistently(a_while, () => names.all(name => published("de", name) == "Halo"))
    expect Peers.orders.size == 2
  })
}

test "each line gets the last correction that it can have, and the others are logged once"
    with scenarios {
  in_studio(() => {
    text = `Köp {n}`
    write_limited("a", 8, text)
    write_limited("b", none, text)
    worker = start_and_order(with_reviews)
    hand_in(`Kauf {n}`, text)
    write_review("1", [correction(`Hol {n}`)], text)
    write_review("2", [correction(`Kaufe {n}`), correction("Kaufe")], text)
    expect published("de", "a") == `Hol {n}` and published("de", "b") == `Kaufe {n}`

    write_review("0", [mark(`Hol {n}`)], text)
    expect consistently(2m, () => published("de", "a") == `Kauf {n}`)
    expect Peers.billed_in("de") == [text]
    expect worker.stderr().count(`it has fewer of {n} than the source`) == 2  // Once for each line.
    too_long = `correcting a in de: line 0 can't have "Kaufe {n}" from 2.json:`
      + " it has 9 characters, but the limit is 8"
    expect worker.stderr().count(too_long) == 1
  })
}

test "an order runs its course under a correction, and its delivery is kept" with scenarios {
  in_studio(() => {
    write_lines("gate", ["Hej"])
    _ = start_and_order(with_reviews)
    write_review("1", [correction("Hallo")])
    expect published("de", "gate") == "Hallo"
    hand_in_owed("Guten Tag")
    expect Peers.sent_back.is_empty() and published("de", "gate") == "Hallo"

    for (text, shown) in [("Nej", "-"), ("Hej", "Hallo")] {
      write_lines("gate", [text])
      wait(3s)
      expect published("de", "gate") == shown
    }

    write_review("1", [])
    expect consistently(a_while, () => published("de", "gate") == "Guten Tag")
    expect Peers.billed_in("de") == ["Hej"]
  })
}

test "a translation that we already own isn't ordered, and translators see it" with scenarios {
  in_studio(() => {
    write_review("old", [correction("Hallo")])
    write_lines("gate", ["Hej", "Hej du"])
    _ = start_and_order(with_reviews)
    expect published("de", "gate") == "Hallo / -"

    [order] = orders_in("de") else panic("there's one order")
    [owned, ordered] = order.conversations[0].lines else panic("it shows both lines")
    expect order.words == 2 and owned.item is none and owned.translation == "Hallo"
    expect ordered.hints is some([hint]) and hint.translation == "Hallo" and hint.similarity == 66
    expect ordered.revise is none
  })
}

test "a marked translation is revised, and clearing out the review doesn't bring it back"
    with scenarios {
  in_studio(() => {
    worker = start_and_publish(["gate"], with_reviews, german: "Halo")
    write_review("1", [mark("Halo", "Typo")])
    expect published("de", "gate") == "-"
    wait(10s)  // This is less than the conversation would take to settle again.
    expect json.encode(orders_in("de")[1])
      .contains(`"item":1,"hints":[],"revise":[{"wrong":"Halo","comment":"Typo"}]}`)

    hand_in_owed("Halo")
    expect Peers.sent_back == [rejection(1, "a reviewer marked it wrong: Typo")]
    hand_in_owed("Hallo")
    expect published("de", "gate") == "Hallo"

    remove_review("1")
    worker.signal(:kill)
    _ = start_and_order(with_reviews)
    expect published("de", "gate") == "Hallo" and orders_in("de").size == 2
  })
}

test "a translation whose mark is removed is back until its revision comes" with scenarios {
  in_studio(() => {
    _ = start_and_publish(["gate"], with_reviews, german: "Halo")
    write_review("1", [mark("Halo")])
    wait(a_while)
    expect json.encode(orders_in("de")[1]).contains(`"revise":[{"wrong":"Halo"}]`)

    remove_review("1")
    expect published("de", "gate") == "Halo"
    hand_in_owed("Hallo")
    expect published("de", "gate") == "Hallo"
  })
}

test "a delivery that waited for a start is judged by the reviews that were saved meanwhile"
    with scenarios {
  in_studio(() => {
    write_lines("gate", ["Hej"])
    start_and_order().signal(:term)
    write_review("1", [mark("Halo")])
    hand_in("Halo", "Hej")
    set_disk_fault(:stalled("reviews/de/1.json"))
    _ = start_worker(with_reviews)
    wait(a_moment)
    set_disk_fault(:ok)
    wait(a_moment)
    expect Peers.sent_back == [rejection(1, "a reviewer marked it wrong")]
  })
}

test "a broken review stands across restarts, and holds just its own language" with scenarios {
  in_studio(() => {
    hire([("anna", 100)], languages: `"de", "fr"`)
    var worker = start_and_publish(["gate"], with_reviews, german: "Halo")
    review = Review { ..correction("Hallo"), wrong: "Halo" }
    write_review("1", [review])
    write_file("reviews/de/1.json", `{`)
    wait(a_moment)
    expect worker.stderr().count("reading the reviews in de: de/1.json: ") == 1
    worker.signal(:kill)

    write_lines("gate", ["Hej", "Nej"])
    worker = start_and_order(with_reviews)
    expect published("de", "gate") == "Hallo / -"
    expect Peers.billed_in("de") == ["Hej"] and Peers.billed_in("fr") == ["Hej", "Nej"]

    write_review("1", [review])
    wait(a_while)
    expect Peers.billed_in("de") == ["Hej", "Nej"]

    // Without the option, what was last read stands, and no order is held.
    write_file("reviews/de/1.json", `{`)
    wait(3s)
    worker.signal(:kill)
    write_lines("gate", ["Hej", "Halt"])
    _ = start_and_order()
    expect published("de", "gate") == "Hallo / -" and Peers.billed_in("de").has("Halt")
  })
}

test "reviews that are out of reach stand, and hold orders but not deliveries" with scenarios {
  in_studio(() => {
    denied: Text? = each("reviews/de/1.json", "reviews/de", "reviews", none)
    write_lines("gate", ["Hej", "Halt"])
    write_review("1", [correction("Hallo")])
    worker = start_and_order(with_reviews)
    if denied is some(path) { deny([path]) } else { rename("reviews", "unmounted") }
    write_lines("inn", ["Öl"])
    hand_in_owed("Stopp")
    expect consistently(a_while, () => published("de", "gate") == "Hallo / Stopp")
    expect worker.stderr().count("reading the reviews in de: ") == 1
    expect Peers.billed_in("de") == ["Halt"]
    expect Peers.billed_in("fr").has("Öl") == (denied?.starts_with("reviews/de") == true)

    if denied is none { rename("unmounted", "reviews") } else { deny([]) }
    wait(a_while)
    expect Peers.billed_in("de") == ["Halt", "Öl"] and Peers.billed_in("fr").has("Öl")
  })
}

test "hidden files, other names and other languages aren't reviews" with scenarios {
  in_studio(() => {
    for file in ["de/.1.json", "de/1.json.bak", "es/1.json", "1.json"] {
      write_file("reviews/{file}", `{`)
    }

    worker = start_and_publish(["gate"], with_reviews, german: "Halo")
    expect not worker.stderr().contains("reviews")
  })
}
