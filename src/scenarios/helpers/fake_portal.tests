// The portal on a good day. It fails the test as soon as the worker breaks a rule about orders.
import json { Json }
import server/scenarios { FakeResponse, PeerRequest, Peers }
import /src/dialogue { MaxLength, Source }
import /src/orders { Delivery, Rejection }
import /src/portal { OrderDocument, ScriptLine }

// A translator's capacity, unless a test sets another.
const usual_capacity = 10

pub data TakenOrder {
  translator: Text,
  document: OrderDocument,
  taken_at: Moment,
  deliveries: List<Delivery> = [],
  rejected: List<Delivery> = [],
  canceled: Bool = false,
  is_unavailable: Bool = false,
  garbled: List<Text> = [],  // JSON that's listed before the deliveries, but isn't one.
}

pub data Bill { order: Text, item: Int, language: Text, source: Source }

data SentBack is Json { rejections: List<Rejection> }

pub shared type FakePortal {
  pub orders: Map<Text, TakenOrder> = Map(),
  pub billed: List<Bill> = [],
  pub sent_back: List<Text> = [],
  pub reminders: List<Text> = [],
  pub takes_rejections: Bool = true,
  pub capacities: Map<Text, Int> = Map(),
  pub barred_translators: Set<Text> = Set(),
  pub barred_texts: Set<Text> = Set(),
  pub refuses_next: Bool = false,
  pub refused: List<OrderDocument> = [],  // This has each refusal, whatever its cause.
}

pub FakePortal is Peers {
  fn respond(edit self, request: PeerRequest) -> FakeResponse {
    expect request.header("authorization") == "Bearer sesame"
    match request.route {
      ["PUT", "translators", translator, "orders", id] => {
        document = json.try_decode<OrderDocument>(request.body) else panic("that isn't an order")
        if @refuses(translator, document) {
          @refuses_next = false
          @refused.push(document)
          return FakeResponse { status: 422 }
        }

        @take_order(id, TakenOrder { translator, document, taken_at: Clock.now() })
        FakeResponse {}
      }
      ["GET", "translators", _, "orders", id] => {
        TakenOrder { deliveries, canceled, is_unavailable, garbled, .. } = @orders[id]
        if is_unavailable { return FakeResponse { status: 404 } }
        listed = garbled + deliveries.map(it => {
          json.object()
            .put("item", it.item)
            .put("attempt", it.attempt)
            .put("text", it.text)
            .finish()
        })

        FakeResponse { body: "\{\"deliveries\": [{listed.join(",")}], \"canceled\": {canceled}}" }
      }
      ["POST", "translators", _, "orders", id, "rejections"] => {
        if not @takes_rejections { return FakeResponse { status: 400 } }
        sent = json.try_decode<SentBack>(request.body) else panic("those aren't rejections")
        edit order = @orders[id]
        order.rejected += order.deliveries.filter(delivery => {
          sent.rejections.any(it => it.item == delivery.item and it.attempt == delivery.attempt)
        })

        @sent_back.push(request.body)
        FakeResponse {}
      }
      ["PUT", "translators", translator, "orders", _, "reminders", number] => {
        @reminders.push("{translator} #{number}: {request.int_at("items.size")} open")
        FakeResponse {}
      }
      else => FakeResponse { status: 404 }
    }
  }
}

pub fn TakenOrder.items(self) -> List<(Int, ScriptLine)> {
  @document.conversations.flat_map(script => {
    script.lines.filter_map(line => line.item.map(item => (item, copy line)))
  })
}

fn TakenOrder.attempts_at(self, item: Int) -> Int { @deliveries.count(it => it.item == item) }

// Returns the item's latest attempt, unless that has been sent back.
pub fn TakenOrder.standing(self, item: Int) -> Text? {
  latest = try @deliveries.last_where(it => it.item == item)
  if @rejected.has(latest) { none } else { latest.text }
}

fn TakenOrder.open_items(self) -> List<(Int, ScriptLine)> {
  @items().filter(((item, _)) => not @canceled and @standing(item) is none)
}

fn TakenOrder.hand_in(edit self, item: Int, text: Str) {
  @deliveries.push(Delivery { item, attempt: @attempts_at(item) + 1, text })
}

fn words_in(items: [(Int, ScriptLine)]) -> Int { items.sum(it => it.1.source.text.words().count()) }

pub fn fits(translation: Str, max_length: MaxLength?) -> Bool {
  limit = max_length else return true
  translation.char_count() <= limit
}

fn slots(text: Str) -> List<Text> {
  text.split('{').list()[1..].map(it => copy it.cut('}').0).sorted()
}

pub fn is_sound(translation: Str, source: Source) -> Bool {
  not translation.is_blank() and slots(translation) == slots(source.text)
}

fn FakePortal.refuses(self, translator: Str, document: OrderDocument) -> Bool {
  @refuses_next
    or @barred_translators.has(translator)
    or document.conversations.any(it => it.lines.any(line => @barred_texts.has(line.source.text)))
}

pub fn FakePortal.take_order(edit self, id: Str, order: TakenOrder) {
  if @orders.get(id) is some(earlier) {
    expect earlier.translator == order.translator and earlier.document == order.document
    return
  }

  @orders[id] = order
  language = order.document.language
  for (item, line) in order.items() {
    // A source is paid for again only if all its translations are too long, or marked wrong.
    for bill in @billed.filter(it => it.language == language and it.source == line.source) {
      expect @orders[bill.order].standing(bill.item) is some(paid_for)
        and (not fits(paid_for, line.max_length)
          or (line.revise else []).any(it => it.wrong == paid_for))
    }

    @billed.push(Bill { order: id, item, language, source: line.source })
  }

  expect order.document.words == words_in(order.items())
  theirs = @orders.values().filter(it => it.translator == order.translator)
  capacity = @capacities.get(order.translator) else usual_capacity
  expect theirs.sum(it => words_in(it.open_items())) <= capacity
}

pub fn FakePortal.billed_in(self, language: Str) -> List<Text> {
  @billed.filter(it => it.language == language).map(it => copy it.source.text)
}

// A translator hands in a translation of this text, if it has been ordered in their language.
pub fn FakePortal.deliver(edit self, language: Str, text: Str, translation: Str) {
  for _, edit order in @orders {
    for (item, line) in order.items() {
      if order.document.language == language and line.source.text == text {
        order.hand_in(item, translation)
      }
    }
  }
}

// From now on, the portal can't show the orders that it has taken so far.
pub fn FakePortal.mislay_orders(edit self) {
  for _, edit order in @orders { order.is_unavailable = true }
}

pub fn FakePortal.set_capacity(edit self, translator: Str, words: Int) {
  @capacities[translator] = words
}

pub fn FakePortal.refuse_orders_for(edit self, translator: Str) {
  @barred_translators.add(translator)
}

pub fn FakePortal.refuse_orders_with(edit self, text: Str) { @barred_texts.add(text) }

pub fn FakePortal.refuse_next_order(edit self) { @refuses_next = true }

pub fn FakePortal.refuse_rejections(edit self) { @takes_rejections = false }

pub fn FakePortal.list_garbled(edit self, entry: Str) {
  for _, edit order in @orders { order.garbled.push(entry) }
}

// What's still to be delivered isn't billed.
fn FakePortal.cancel(edit self, id: Str) {
  edit order = @orders[id]
  for (item, _) in order.open_items() { @billed.retain(it => it.order != id or it.item != item) }
  order.canceled = true
}

pub fn FakePortal.cancel_all(edit self) {
  for id in @orders.keys() { @cancel(id) }
}

pub fn FakePortal.cancel_latest(edit self) {
  ids = @orders.keys()
  @cancel(ids.last() else panic("there's an order"))
}

// Nor need a canceled order's faulty lines be, since they can no longer be sent back.
pub fn FakePortal.waive_faulty_lines(edit self) {
  for id, order in @orders {
    for (item, line) in order.items() {
      text = order.standing(item) else continue
      if order.canceled and not (is_sound(text, line.source) and fits(text, line.max_length)) {
        @billed.retain(it => it.order != id or it.item != item)
      }
    }
  }
}

// Every translator hands in all that they still owe, given the language and the source.
pub fn FakePortal.deliver_each(edit self, translate: fn(Str, Source) -> Text) {
  for _, edit order in @orders {
    for (item, line) in order.open_items() {
      order.hand_in(item, translate(order.document.language, line.source))
    }
  }
}

// The same, with "de:Hej" for "Hej".
pub fn FakePortal.deliver_all(edit self) {
  @deliver_each((language, source) => "{language}:{source.text}")
}
