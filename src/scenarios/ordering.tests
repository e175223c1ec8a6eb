// Making orders, and getting them to the portal.
import server/scenarios { Peers, set_peer, wait, write_file }
import /src/main { in_studio, team_file }
import ./helpers/fake_portal { FakePortal }
import ./helpers/game_files { published, write_lines }
import ./helpers/starts { a_moment, a_while, start_and_order, start_worker }

with Peers = FakePortal {}

test "one translation serves every conversation that has the line" with scenarios {
  in_studio(() => {
    write_lines("inn", ["Hej"])
    write_lines("gate", ["Hej"])
    _ = start_and_order()
    Peers.deliver("de", "Hej", "Hallo")
    wait(a_moment)
    write_lines("mill", ["Hej", "Hej"])
    wait(a_while)
    expect published("de", "gate") == "Hallo" and published("de", "inn") == "Hallo"
    expect published("de", "mill") == "Hallo / Hallo" and Peers.billed_in("de") == ["Hej"]
  })
}

test "a conversation waits for room, which a delivery makes" with scenarios {
  in_studio(() => {
    long = "1 2 3 4 5 6 7 8 9"
    write_lines("gate", [long])
    _ = start_and_order()
    write_lines("inn", ["Öl", "Mjöd"])
    wait(a_while)
    Peers.deliver("de", long, "Neun")
    wait(a_while)
    expect Peers.billed_in("de") == [long, "Öl", "Mjöd"] and Peers.billed_in("fr") == [long]
  })
}

test "a conversation that's too large for everyone is held, and the log says so" with scenarios {
  in_studio(() => {
    write_lines("gate", ["1 2 3 4 5 6 7 8 9 10", "11"])
    worker = start_and_order()
    expect worker.stderr().contains("gate is held: no translator of de can take its 11 words")
    expect Peers.orders.is_empty()
  })
}

test "someone who has left the team can still finish an order" with scenarios {
  in_studio(() => {
    write_lines("gate", ["Hej"])
    start_and_order().signal(:kill)
    write_file("team.json", team_file.replace("anna", "bert"))
    _ = start_worker()
    wait(a_while)
    Peers.deliver("de", "Hej", "Hallo")
    wait(a_moment)
    expect published("de", "gate") == "Hallo"
  })
}

test "an order outlasts the portal's troubles, and is billed once" with scenarios {
  in_studio(() => {
    set_peer("portal", each(:down, :status(503), :late(1s), :stall))
    write_lines("gate", ["Hej"])
    worker = start_worker()
    wait(a_while * 2)
    set_peer("portal", :ok)
    wait(a_while)
    expect Peers.billed_in("de") == ["Hej"] and Peers.billed_in("fr") == ["Hej"]
    expect worker.stderr().count("the problem is over") == 2
  })
}

test "an order that the portal can't show holds up no other, and isn't made again" with scenarios {
  in_studio(() => {
    write_lines("gate", ["Hej"])
    _ = start_and_order()
    Peers.mislay_orders()
    write_lines("inn", ["Öl"])
    wait(a_while)
    Peers.deliver_all()
    wait(a_moment)
    expect published("de", "inn") == "de:Öl" and Peers.billed_in("de") == ["Hej", "Öl"]
  })
}
