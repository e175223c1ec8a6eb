// Chasing overdue orders.
import server/scenarios { Peers, wait, write_file }
import /src/main { in_studio }
import ./helpers/disk_changes { FolderLoss }
import ./helpers/fake_portal { FakePortal }
import ./helpers/game_files { write_limited, write_lines }
import ./helpers/starts { start_and_order, start_worker }
import ./helpers/translators { hand_in }

with Peers = FakePortal {}

fn reminders_to_anna() -> List<Text> { Peers.reminders.filter(it => it.starts_with("anna")) }

test "an overdue order is chased at intervals, across a restart, until it's done" with scenarios {
  in_studio(() => {
    write_lines("gate", ["Hej", "Halt"])
    first = start_and_order()
    for text in ["Hej", "Halt"] { Peers.deliver("fr", text, "Oui") }
    Peers.deliver("de", "Hej", "Hallo")
    wait(100s)
    expect Peers.reminders.is_empty()
    wait(20s)
    expect Peers.reminders == ["anna #1: 1 open"]

    first.signal(:kill)
    _ = start_worker()
    wait(70s)
    Peers.deliver("de", "Halt", "Stopp")
    wait(3m)
    expect Peers.reminders == ["anna #1: 1 open", "anna #2: 1 open"]
  })
}

test "an overdue order is chased even if a line of it can't be sent back" with scenarios {
  in_studio(() => {
    write_lines("gate", ["Hej", "Halt"])
    _ = start_and_order()
    Peers.refuse_rejections()
    hand_in("", "Hej")
    wait(2m)
    expect reminders_to_anna() == ["anna #1: 1 open"]
  })
}

test "a translator isn't chased for a delivery that waits for a broken file" with scenarios {
  in_studio(() => {
    write_limited("shop", 4)
    _ = start_and_order()
    write_file("dialogue/shop.json", "")
    wait(3s)
    hand_in("Kaufen")
    wait(2m)
    expect reminders_to_anna().is_empty()
  })
}

type Holdup = broken_file | folder_out_of_reach | rejections_refused

test "whatever holds up a delivery, a translator is chased for just what they owe" with scenarios {
  set_time_limit(120s)
  in_studio(() => {
    holdup: Holdup? = if each(true, false) { each(Holdup.all) } else { none }
    has_delivered_all = each(true, false)
    write_lines("gate", ["Hej"])
    write_limited("shop", 4)
    _ = start_and_order()
    match holdup {
      some(:broken_file) => write_file("dialogue/shop.json", "")
      some(:folder_out_of_reach) => FolderLoss.denied.begin()
      some(:rejections_refused) => Peers.refuse_rejections()
      none => {}
    }

    wait(3s)
    if has_delivered_all { Peers.deliver("de", "Hej", "Hallo") }
    hand_in("Kaufen")
    wait(2m)
    expect Peers.sent_back.size == Int(holdup is none)
    owed = Int(not has_delivered_all) + Peers.sent_back.size
    expect reminders_to_anna().join(", ") == if owed == 0 { "" } else { "anna #1: {owed} open" }
  })
}
