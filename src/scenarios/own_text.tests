// Lines with nothing to translate, which are published as they are.
import json
import server/scenarios { Peers, consistently, remove_file, wait, write_file }
import /src/main { in_studio }
import /src/samples { correction, mark, review_file, said }
import ./helpers/fake_portal { FakePortal }
import ./helpers/game_files { published, remove_review, write_limited, write_lines, write_review }
import ./helpers/starts { Setup, a_while, start_and_order, start_worker, with_reviews }
import ./helpers/translators { both_languages, hand_in, hire, orders_in, rejection }

with Peers = FakePortal {}

fn shows_in_both(name: Str, translations: Str) -> Bool {
  ["de", "fr"].all(language => published(language, name) == translations)
}

test "lines with nothing to translate are published at once, and never ordered" with scenarios {
  in_studio(() => {
    hire([("anna", 100)], both_languages)
    texts: List<Str> = ["…", `{name}!`, `{n} / {max}`, `{count:{w} st}`, "♪ ♪"]
    write_lines("gate", texts)
    first = start_worker(Setup { settle: 1h })
    wait(5s)
    expect shows_in_both("gate", texts.join(" / "))

    first.signal(:kill)
    second = start_worker(Setup { settle: 1s })
    expect consistently(a_while, () => shows_in_both("gate", texts.join(" / ")))
    expect second.exit_code() is none and Peers.orders.is_empty()
  })
}

test "one letter or number outside the placeholders has a line ordered" with scenarios {
  in_studio(() => {
    hire([("anna", 100)], both_languages)
    write_lines("gate", [`{n} kr`, "3…", "Å!", "½", `{namn`, `{a}x{b}`])
    _ = start_and_order()
    expect shows_in_both("gate", "- / - / - / - / - / -")
    for language in ["de", "fr"] {
      expect orders_in(language).map(it => it.words) == [7] and Peers.billed_in(language).size == 6
    }
  })
}

test "a line's own text takes no room and gives no hint, but translators see it" with scenarios {
  in_studio(() => {
    hire([("anna", 2)])
    write_lines("gate", [`Hej {name}`, ". . .", `{name}!`])
    _ = start_and_order()
    [order] = orders_in("de") else panic("there's one order")
    [greeting, pause, call] = order.conversations[0].lines else panic("it shows every line")
    expect order.words == 2 and greeting.item == 1 and greeting.hints is some([])
    expect pause.item is none and pause.translation == ". . ."
    expect call.item is none and call.translation == `{name}!`
  })
}

test "a correction takes the place of a line's own text, until it's removed" with scenarios {
  in_studio(() => {
    hire([("anna", 100)], both_languages)
    text = `{name}!`
    write_lines("gate", [text])
    _ = start_and_order(with_reviews)
    expect shows_in_both("gate", text)

    write_file("reviews/fr/1.json", review_file([(said(text).source, correction(`{name} !`))]))
    wait(3s)
    expect published("fr", "gate") == `{name} !` and published("de", "gate") == text

    remove_file("reviews/fr/1.json")
    wait(3s)
    expect consistently(a_while, () => shows_in_both("gate", text)) and Peers.orders.is_empty()
  })
}

test "a line shows its own text only while it has nothing to translate" with scenarios {
  in_studio(() => {
    hire([("anna", 100)], both_languages)
    write_limited("shop", none, "…")
    _ = start_and_order()
    expect shows_in_both("shop", "…")
    write_limited("shop", none, "Nej…")
    expect consistently(a_while, () => shows_in_both("shop", "-"))

    write_limited("shop", none, "…")
    expect shows_in_both("shop", "…")
    hand_in("Nein…", "Nej…")
    expect consistently(a_while, () => shows_in_both("shop", "…"))

    write_limited("shop", none, "Nej…")
    expect published("de", "shop") == "Nein…" and published("fr", "shop") == "-"
    wait(a_while)
    expect Peers.billed_in("de") == ["Nej…"] and Peers.billed_in("fr") == ["Nej…"]
  })
}

test "a line whose own text is marked wrong is ordered, in just that language" with scenarios {
  in_studio(() => {
    write_lines("gate", ["?!"])
    _ = start_and_order(with_reviews)
    write_review("1", [mark("?!")], "?!")
    expect published("de", "gate") == "-" and published("fr", "gate") == "?!"
    wait(10s)
    expect json.encode(orders_in("de")[0]).contains(`"hints":[],"revise":[{"wrong":"?!"}]`)
    hand_in("?!", "?!")
    expect Peers.sent_back == [rejection(1, "a reviewer marked it wrong")]

    remove_review("1")
    expect published("de", "gate") == "?!"
    hand_in("!?", "?!")
    expect published("de", "gate") == "!?" and Peers.orders.size == 1
  })
}

test "a line whose own text is too long is ordered, unlike others with its source" with scenarios {
  in_studio(() => {
    write_limited("inn", 3, "...")
    write_limited("shop", 2, "...")
    _ = start_and_order()
    expect shows_in_both("inn", "...") and shows_in_both("shop", "-")
    expect orders_in("de").flat_map(it => it.conversations.map(script => copy script.name))
      == ["shop"]

    hand_in("…", "...")
    expect published("de", "shop") == "…" and published("de", "inn") == "…"
  })
}

test "earlier work on lines with nothing to translate is kept, and their orders run their course"
    with scenarios {
  in_studio(() => {
    // These marks have both lines ordered, as earlier builds did. They're gone by the next start.
    hire([("anna", 2)])
    write_review("1", [mark("…")], "…")
    write_review("2", [mark("?!")], "?!")
    write_lines("gate", ["…", "?!"])
    earlier = start_and_order(with_reviews)
    hand_in("...", "…")
    earlier.signal(:kill)
    for name in ["1", "2"] { remove_review(name) }

    write_lines("inn", ["God dag"])  // This has to wait for the room that "?!" takes up.
    _ = start_and_order(with_reviews)
    expect published("de", "gate") == "... / ?!" and Peers.orders.size == 1
    hand_in("!?", "?!")
    expect consistently(a_while, () => published("de", "gate") == "... / !?")
    expect Peers.billed_in("de") == ["…", "?!", "God dag"]
  })
}
