// The portal on a good day. It fails the test as soon as the worker breaks a rule about orders.
import json
import server/scenarios { FakeResponse, PeerRequest, Peers }
import ./dialogue { Source }
import ./orders { Delivery }
import ./portal { OrderDocument, OrderStatus }

// Every translator's, in these tests.
const capacity = 10

pub data TakenOrder {
  translator: Text,
  document: OrderDocument,
  deliveries: List<Delivery> = [],
  canceled: Bool = false,
}

pub shared type FakePortal {
  pub orders: Map<Text, TakenOrder> = Map(),
  pub billed: List<(Text, Source)> = [],
  pub sent_back: List<Text> = [],
  pub reminders: List<Text> = [],
}

pub FakePortal is Peers {
  fn respond(edit self, request: PeerRequest) -> FakeResponse {
    expect request.header("authorization") == "Bearer sesame"
    match request.route {
      ["PUT", "translators", translator, "orders", id] => {
        document = json.try_decode<OrderDocument>(request.body) else panic("that isn't an order")
        @take_order(id, TakenOrder { translator, document })
        FakeResponse {}
      }
      ["GET", "translators", _, "orders", id] => {
        TakenOrder { deliveries, canceled, .. } = @orders[id]
        FakeResponse { body: json.encode(OrderStatus { deliveries, canceled }) }
      }
      ["POST", "translators", _, "orders", _, "rejections"] => {
        @sent_back.push(request.body)
        FakeResponse {}
      }
      ["PUT", "translators", translator, "orders", _, "reminders", number] => {
        @reminders.push("{translator} #{number}: {request.int_at("items.size")} open")
        FakeResponse {}
      }
      else => FakeResponse { status: 404 }
    }
  }
}

fn TakenOrder.items(self) -> List<(Int, Source)> {
  @document.conversations.flat_map(script => {
    script.lines.filter_map(line => line.item.map(item => (item, copy line.source)))
  })
}

fn TakenOrder.attempts_at(self, item: Int) -> Int { @deliveries.count(it => it.item == item) }

fn TakenOrder.open_words(self) -> Int {
  @items().filter(it => @attempts_at(it.0) == 0).sum(it => it.1.text.words().count())
}

fn FakePortal.take_order(edit self, id: Str, order: TakenOrder) {
  if @orders.get(id) is some(earlier) {
    expect earlier.translator == order.translator and earlier.document == order.document
    return
  }

  for (_, source) in order.items() {
    expect not @billed.has((order.document.language, source))
    @billed.push((order.document.language, source))
  }

  @orders[id] = order
  theirs = @orders.values().filter(it => it.translator == order.translator and not it.canceled)
  expect theirs.sum(it => it.open_words()) <= capacity
}

pub fn FakePortal.billed_in(self, language: Str) -> List<Text> {
  @billed.filter(it => it.0 == language).map(it => copy it.1.text)
}

// A translator hands in a translation of this text, if it has been ordered in their language.
pub fn FakePortal.deliver(edit self, language: Str, text: Str, translation: Str) {
  for _, edit order in @orders {
    for (item, source) in order.items() {
      if order.document.language != language or source.text != text { continue }
      order.deliveries.push(Delivery {
        item,
        attempt: order.attempts_at(item) + 1,
        text: translation,
      })
    }
  }
}

// What hasn't been delivered isn't billed.
pub fn FakePortal.cancel_all(edit self) {
  for _, edit order in @orders {
    order.canceled = true
    for (item, source) in order.items() {
      if order.attempts_at(item) == 0 {
        @billed.retain(it => it != (order.document.language, source))
      }
    }
  }
}

// Every translator hands in all that they haven't yet, as "de:Hej" for "Hej".
pub fn FakePortal.deliver_all(edit self) {
  for _, edit order in @orders {
    for (item, source) in order.items() {
      if order.attempts_at(item) > 0 { continue }
      text = "{order.document.language}:{source.text}"
      order.deliveries.push(Delivery { item, attempt: 1, text })
    }
  }
}
