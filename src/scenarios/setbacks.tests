// What follows when an order is refused or canceled.
import server/saved_state
import server/scenarios { Peers, remove_file, set_peer, wait, write_file }
import /src/dialogue { Line }
import /src/main { in_studio, team_file }
import /src/orders { Item, Order }
import /src/samples { said }
import /src/state
import ./helpers/fake_portal { FakePortal }
import ./helpers/game_files { published, write_lines }
import ./helpers/starts { Setup, a_moment, a_while, start_and_order, start_worker }
import ./helpers/translators { hand_in, hand_in_owed, hire, ordered_from, orders_in, packing_of }

with Peers = FakePortal {}

// Saves conversations of one line, and lets them settle with no order made. So the next worker has
// them all in its first batch.
fn settle_together(conversations: [(Str, Str)]) {
  for (name, text) in conversations { write_lines(name, [text]) }
  worker = start_worker(Setup { settle: 1h })
  wait(a_while)
  worker.signal(:kill)
}

test "a canceled order's finished lines are kept, and the rest are ordered again" with scenarios {
  in_studio(() => {
    write_lines("gate", ["Hej", "Halt"])
    _ = start_and_order()
    Peers.deliver("de", "Hej", "Hallo")
    Peers.cancel_all()
    expect Peers.billed_in("de") == ["Hej"]
    wait(a_while)
    expect Peers.billed_in("de") == ["Hej", "Halt"] and published("de", "gate") == "Hallo / -"
  })
}

test "an order that's canceled after its last delivery is simply finished" with scenarios {
  in_studio(() => {
    write_lines("gate", ["Hej"])
    worker = start_and_order()
    Peers.deliver_all()
    Peers.cancel_all()
    wait(a_while)
    expect published("de", "gate") == "de:Hej" and not worker.stderr().contains("canceled")
  })
}

test "an order moves to another translator only if the portal has refused it" with scenarios {
  in_studio(() => {
    (status, translator) = each((422, "bert"), (404, "anna"), (401, "anna"))
    set_peer("portal", :status(status))
    write_lines("gate", ["Hej"])
    start_and_order().signal(:kill)
    write_file("team.json", team_file.replace("anna", "bert"))
    _ = start_worker()
    wait(a_moment)

    set_peer("portal", :ok)
    wait(a_while)
    expect Peers.orders.values().map(order => copy order.translator).sorted() == [translator, "luc"]
  })
}

test "a refused order goes to someone else" with scenarios {
  in_studio(() => {
    hire([("anna", 100), ("bo", 50)])
    Peers.refuse_orders_for("anna")
    write_lines("gate", ["Hej"])
    _ = start_and_order()
    wait(a_while)
    expect Peers.refused.size == 1 and ordered_from() == "bo"
  })
}

test "canceled orders go round the team, across restarts, until the conversation is done"
    with scenarios {
  in_studio(() => {
    hire([("anna", 100), ("bo", 50), ("cia", 20)])
    write_lines("gate", ["Hej"])
    var worker = start_and_order()
    for _ in 0..4 {
      Peers.cancel_all()
      wait(5s)
      worker.signal(:kill)
      worker = start_worker()
      wait(a_while)
    }

    expect ordered_from() == "anna bo cia anna bo"
    hand_in("Hallo", "Hej")
    expect published("de", "gate") == "Hallo"
    write_lines("gate", ["Hej", "Nej"])
    wait(a_while)
    expect ordered_from() == "anna bo cia anna bo anna"
  })
}

test "a canceled conversation waits for someone else, if they could ever take it" with scenarios {
  in_studio(() => {
    hire([("anna", 100), ("bo", 50)])
    write_lines("gate", ["ord ".repeat(60)])
    _ = start_and_order()
    Peers.cancel_all()
    wait(a_while)
    expect ordered_from() == "anna anna"
    Peers.deliver_all()

    for (name, words) in [("inn", 45), ("mill", 10)] {
      write_lines(name, ["ord ".repeat(words)])
      wait(a_while)
      Peers.cancel_latest()
      wait(a_while)
    }

    expect ordered_from() == "anna anna anna bo anna"
    Peers.deliver_all()
    wait(a_while)
    expect ordered_from() == "anna anna anna bo anna bo"
  })
}

test "a conversation that's always refused is ordered alone, and holds up no other" with scenarios {
  in_studio(() => {
    hire([("anna", 100)])
    Peers.refuse_orders_with("Fult")
    settle_together([("a", "Hej"), ("b", "Fult"), ("c", "Nej")])
    var worker = start_and_order()
    expect packing_of(orders_in("de")) == "a c"
    expect worker.stderr().count("it had a, b, c in de") == 1
    hand_in_owed("Ja")
    expect published("de", "a") == "Ja" and published("de", "c") == "Ja"

    worker.signal(:kill)
    settle_together([("d", "Ett"), ("e", "Två")])
    worker = start_and_order()
    expect packing_of(orders_in("de")) == "a c d+e"
    expect packing_of(Peers.refused) == "a+b+c" + " b".repeat(Peers.refused.size - 1)
    expect Peers.refused.size > 10

    worker.signal(:kill)
    settle_together([("b", "Fint"), ("f", "Tre")])
    worker = start_and_order()
    hand_in_owed("Ja")
    expect published("de", "b") == "Ja"

    worker.signal(:kill)
    settle_together([("a", "Fyra"), ("b", "Fem")])
    _ = start_and_order()
    expect packing_of(orders_in("de")) == "a c d+e b f a+b"
  })
}

test "a conversation that's always refused keeps its turn, until it's removed" with scenarios {
  in_studio(() => {
    hire([("anna", 3)])
    Peers.refuse_orders_with("Fult ord")
    write_lines("a", ["Fult ord"])
    _ = start_and_order()
    write_lines("b", ["God dag"])
    wait(a_while)
    earlier_refusals = Peers.refused.size
    wait(20s)
    expect Peers.refused.size > earlier_refusals + 1 and Peers.orders.is_empty()
    expect not packing_of(Peers.refused).contains("b")

    remove_file("dialogue/a.json")
    wait(a_while)
    hand_in_owed("Guten Tag")
    expect published("de", "b") == "Guten Tag" and Peers.billed_in("de") == ["God dag"]
  })
}

test "a shared order that was saved before a refusal is still sent" with scenarios {
  in_studio(() => {
    hire([("anna", 100)])
    set_peer("portal", :status(503))
    write_lines("a", ["Hej"])
    _ = start_and_order()
    write_lines("a", ["Hej", "Nej"])
    write_lines("b", ["Ja"])
    wait(a_while)

    Peers.refuse_next_order()
    set_peer("portal", :ok)
    wait(a_while)
    expect packing_of(Peers.refused) == "a" and packing_of(orders_in("de")) == "a+b a"
    Peers.deliver_all()
    wait(a_moment)
    expect published("de", "a") == "de:Hej / de:Nej" and published("de", "b") == "de:Ja"
    expect Peers.billed_in("de") == ["Nej", "Ja", "Hej"]
  })
}

test "a refused order's conversations go on alone, and a canceled one's together" with scenarios {
  in_studio(() => {
    hire([("anna", 100), ("bo", 50)])
    is_refused = each(true, false)
    if is_refused { Peers.refuse_orders_for("anna") }
    settle_together([("a", "Hej"), ("c", "Nej")])
    _ = start_and_order()
    if not is_refused { Peers.cancel_all() }
    wait(a_while)
    expect ordered_from() == if is_refused { "bo bo" } else { "anna bo" }
    expect packing_of(orders_in("de")) == if is_refused { "a c" } else { "a+c a+c" }
  })
}

// Leaves anna passed over for a conversation of these lines, with none of it on order.
fn save_canceled_order(lines: List<Line>) {
  open_items = List.filled_by(lines.size, at => {
    Item { number: at + 1, conversation: "gate", line: lines[at] }
  })

  order = Order { translator: "anna", language: "de", open_items, stage: :unsent("") }
  with saved_state.Store = state.database.open_in("data") {
    state.change((saved, tx) => {
      saved.record_edit("gate", lines, tx.now)
      expect saved.place("old", order, tx.now)

      // If every item were released, this build would see that the conversation is done.
      saved.release(("anna", "old"), kept: Set.of([1]))
      saved.edit_order(("anna", "old"), it => it.open_items.clear())
    })

    state.database.close()
  }
}

test "a conversation starts afresh if all that an earlier build had left to order needs no order"
    with scenarios {
  in_studio(() => {
    hire([("anna", 100), ("bo", 50)])
    (left, chosen) = each(("?!", "anna"), ("Nej", "bo"))
    save_canceled_order([said("…"), said(left)])
    write_lines("gate", ["…", left, "Hej"])
    _ = start_and_order()
    expect ordered_from() == chosen
  })
}
