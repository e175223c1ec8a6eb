// Waiting for a conversation's edits to stop before it's ordered.
import server/scenarios { Peers, move_clock, set_disk_fault, wait }
import /src/main { in_studio }
import ./helpers/fake_portal { FakePortal }
import ./helpers/game_files { write_lines }
import ./helpers/starts { Setup, a_while, start_worker }

with Peers = FakePortal {}

test "a conversation is ordered once its edits stop, and holds up no other" with scenarios {
  in_studio(() => {
    _ = start_worker()
    write_lines("inn", ["Öl"])
    for draft in 1..=5 {
      write_lines("gate", ["Hej", "Utkast {draft}"])
      wait(15s)
    }

    expect Peers.billed_in("de") == ["Öl"]
    wait(a_while)
    for language in ["de", "fr"] {
      expect Peers.billed_in(language) == ["Öl", "Hej", "Utkast 5"]
    }
  })
}

test "text that was edited while the worker was stopped isn't ordered" with scenarios {
  in_studio(() => {
    write_lines("gate", ["Hej"])
    first = start_worker()
    wait(5s)
    first.signal(:kill)
    wait(a_while)

    write_lines("gate", ["Nej"])
    _ = start_worker()
    wait(a_while)
    expect Peers.billed_in("de") == ["Nej"]
  })
}

test "an edit during a slow scan isn't taken for quiet time" with scenarios {
  in_studio(() => {
    write_lines("gate", ["Hej"])
    _ = start_worker(Setup { batch_every: 1s })
    wait(5s)
    write_lines("inn", ["Öl"])
    set_disk_fault(:stalled("dialogue/inn.json"))
    wait(5s)
    write_lines("gate", ["Nej"])
    wait(a_while)
    expect Peers.orders.is_empty()

    set_disk_fault(:ok)
    wait(a_while)
    expect Peers.billed_in("de") == ["Öl", "Nej"]
  })
}

test "setting the clock forward doesn't have a draft ordered" with scenarios {
  in_studio(() => {
    write_lines("gate", ["Utkast"])
    _ = start_worker()
    wait(3s)
    move_clock(1h)
    wait(12s)
    write_lines("gate", ["Hej"])
    wait(a_while)
    expect Peers.billed_in("de") == ["Hej"]
  })
}

test "setting the clock back a day doesn't hold a conversation for a day" with scenarios {
  in_studio(() => {
    write_lines("gate", ["Hej"])
    _ = start_worker()
    wait(3s)
    move_clock(-24h)
    wait(1m + a_while)
    expect Peers.billed_in("de") == ["Hej"]
  })
}

table Jump    | by: Duration {
  far_back    | -24h
  back        | -15s
  still       | 0s
  forward     | 15s
  far_forward | 24h
}

test "however the clock is set, just the drafts that were left alone are ordered" (
  drafts: [(Jump, Bool); 5],
) with scenarios {
  set_time_limit(120s)
  in_studio(() => {
    _ = start_worker()
    var settled = List<Text>()
    for number, (jump, is_left_alone) in drafts {
      write_lines("gate", ["{number}"])
      wait(3s)
      move_clock(jump.by)
      wait(if is_left_alone { 1m + a_while } else { 14s })
      if is_left_alone { settled.push("{number}") }
      expect Peers.billed_in("de") == settled
    }
  })
}
