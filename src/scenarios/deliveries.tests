// Checking what translators deliver. Length limits are in delivery_limits.tests.
import server/scenarios { Peers, consistently, wait }
import /src/main { in_studio }
import ./helpers/fake_portal { FakePortal }
import ./helpers/game_files { published, write_lines }
import ./helpers/starts { a_moment, a_while, start_and_order }
import ./helpers/translators { hand_in, hire, rejection }

with Peers = FakePortal {}

test "a good line is published, and a faulty one is sent back until it's mended" with scenarios {
  in_studio(() => {
    write_lines("gate", ["Halt", `Hej {name}`])
    _ = start_and_order()
    Peers.deliver("de", "Halt", "Stopp")
    Peers.deliver("de", `Hej {name}`, "Hallo")
    wait(a_while)
    expect published("de", "gate") == "Stopp / -" and published("fr", "gate") == "- / -"
    expect Peers.sent_back == [
      `{"rejections":[{"item":2,"attempt":1,`
        + `"reasons":["it has fewer of {name} than the source"]}]}`,
    ]

    Peers.deliver("de", `Hej {name}`, `Hallo {name}`)
    wait(a_moment)
    expect published("de", "gate") == `Stopp / Hallo {name}`
  })
}

test "an attempt that follows an accepted one is ignored" with scenarios {
  in_studio(() => {
    hire([("anna", 100)])
    write_lines("a", ["Hej", "Nej"])
    _ = start_and_order()
    hand_in("Halo", "Hej")
    expect published("de", "a") == "Halo / -"

    Peers.deliver("de", "Hej", "Hallo")
    hand_in("Nein", "Nej")
    expect consistently(a_while, () => published("de", "a") == "Halo / Nein")
    expect Peers.sent_back.is_empty() and Peers.orders.size == 1
  })
}

test "a nested placeholder has to come back whole" with scenarios {
  in_studio(() => {
    (text, wrong, right) = each(
      (`Du har {count:{w}}`, `Du hast {Zahl:{w}}`, `Du hast {count:{w}}`),
      (`Hej {{name}}`, `Hallo }{name}{`, `{{name}}, hallo`),
      (`:-{ Hej {name}`, `{name}, hallo`, `{name}, hallo :-{`),
    )

    write_lines("gate", [text])
    _ = start_and_order()
    hand_in(wrong, text)
    expect published("de", "gate") == "-"
    hand_in(right, text)
    expect published("de", "gate") == right and Peers.sent_back.size == 1
  })
}

test "an invisible translation is sent back, and one with a visible part is published as it came"
    with scenarios {
  in_studio(() => {
    write_lines("gate", ["Hej"])
    _ = start_and_order()
    for text in ["\u{200b}", "\u{0}", " \u{feff}\u{2060} ", "Hal\u{200b}lo"] {
      hand_in(text, "Hej")
    }

    expect Peers.sent_back
      == [1, 2, 3].map(attempt => rejection(attempt, "the translation is blank"))
    expect published("de", "gate") == "Hal\u{200b}lo"
  })
}

test "a delivery with no text holds up neither its own line nor another" with scenarios {
  in_studio(() => {
    write_lines("gate", ["Hej", "Halt"])
    _ = start_and_order()
    Peers.list_garbled(`{"item": 1, "attempt": 1, "text": null}`)
    Peers.deliver_all()
    wait(a_moment)
    expect published("de", "gate") == "de:Hej / de:Halt"
  })
}

test "whatever else is listed, an order is still collected, chased and canceled" with scenarios {
  in_studio(() => {
    (right, wrong) = each(
      (`"item": 1,`, ""),
      (`"item": 1`, `"item": "1"`),
      (`"attempt": 9`, `"attempt": 0`),
      (`"attempt": 9`, `"attempt": 1e99`),
      (`"Hallo"`, `["Hallo"]`),
      (`{"item": 1, "attempt": 9, "text": "Hallo"}`, "null"),
    )

    write_lines("gate", ["Hej", "Halt"])
    worker = start_and_order()
    Peers.list_garbled(`{"item": 1, "attempt": 9, "text": "Hallo"}`.replace(right, wrong))
    Peers.deliver("de", "Halt", "Stopp")
    wait(2m)
    expect published("de", "gate") == "- / Stopp" and Peers.reminders.has("anna #1: 1 open")
    expect worker.stderr().count("deliveries[0] is ignored: ") == 2  // Once for each language.

    Peers.cancel_all()
    wait(a_while)
    expect Peers.billed_in("de") == ["Halt", "Hej"]
  })
}
