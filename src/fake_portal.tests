// The portal on a good day. It fails the test as soon as the worker breaks a rule about orders.
import json
import server/scenarios { FakeResponse, PeerRequest, Peers }
import ./dialogue { Source }
import ./portal { OrderDocument }

// Every translator's, in these tests.
const capacity = 10

pub data TakenOrder { translator: Text, document: OrderDocument }

pub shared type FakePortal {
  pub orders: Map<Text, TakenOrder> = Map(),
  pub billed: List<(Text, Source)> = [],
}

pub FakePortal is Peers {
  fn respond(edit self, request: PeerRequest) -> FakeResponse {
    expect request.header("authorization") == "Bearer sesame"
    match request.route {
      ["PUT", "translators", translator, "orders", id] => {
        document = json.try_decode<OrderDocument>(request.body) else panic("that isn't an order")
        @take_order(id, TakenOrder { translator, document })
        FakeResponse {}
      }
      else => FakeResponse { status: 404 }
    }
  }
}

fn TakenOrder.items(self) -> List<(Int, Source)> {
  @document.conversations.flat_map(script => {
    script.lines.filter_map(line => line.item.map(item => (item, copy line.source)))
  })
}

fn TakenOrder.open_words(self) -> Int { @items().sum(((_, source)) => source.text.words().count()) }

fn FakePortal.take_order(edit self, id: Str, order: TakenOrder) {
  if @orders.get(id) is some(earlier) {
    expect earlier.translator == order.translator and earlier.document == order.document
    return
  }

  for (_, source) in order.items() {
    expect not @billed.has((order.document.language, source))
    @billed.push((order.document.language, source))
  }

  @orders[id] = order
  theirs = @orders.values().filter(it => it.translator == order.translator)
  expect theirs.sum(it => it.open_words()) <= capacity
}

pub fn FakePortal.billed_in(self, language: Str) -> List<Text> {
  @billed.filter(it => it.0 == language).map(it => copy it.1.text)
}
