// Starting on a data folder that an earlier build wrote. With anna and bo as translators, that
// build:
// - published k's "Hej" as "Hallo", from a review;
// - ordered shop's "Köp" from anna with a limit of 10, and then saw the limit lowered to 4, and the
//   line reworded to "…";
// - had anna's order of a and c refused, and was stopped before the next batch.
import server/scenarios { Peers, write_file }
import /src/main { in_studio }
import /src/portal { OrderDocument, Script, ScriptLine }
import /src/samples { said }
import ./helpers/fake_portal { FakePortal, TakenOrder }
import ./helpers/game_files { published, write_limited, write_lines }
import ./helpers/starts { start_and_order }
import ./helpers/translators { hand_in, hire, ordered_from, orders_in, packing_of, rejection }

with Peers = FakePortal {}

const old_data = embed "old_data/"
const shop_order_id = "06648b7ab4f8000fee49c6566371ea26"

fn shop_order() -> TakenOrder {
  line = ScriptLine { id: "0", source: said("Köp").source, max_length: 10, item: 1 }
  conversations: List<Script> = [Script { name: "shop", lines: [line] }]
  document = OrderDocument { language: "de", words: 1, turnaround_seconds: 48h, conversations }
  TakenOrder { translator: "anna", document, taken_at: Clock.now() }
}

test "an earlier build's reviews, limits and refusals still count" with scenarios {
  in_studio(() => {
    hire([("anna", 100), ("bo", 50)])
    for (name, contents) in old_data { write_file("data/{name}", contents) }
    for (name, text) in [("k", "Hej"), ("a", "Ett"), ("c", "Två")] { write_lines(name, [text]) }
    write_limited("shop", 4, "…")
    Peers.take_order(shop_order_id, shop_order())

    worker = start_and_order()
    expect not worker.stderr().contains("has changed") and published("de", "k") == "Hallo"
    expect ordered_from() == "anna bo bo" and packing_of(orders_in("de")) == "shop a c"
    hand_in("Kaufen")
    expect Peers.sent_back == [rejection(1, "it has 6 characters, but the limit is 4")]
  })
}
