// An order, from when it's made until its last line has come back.
import json { Json }
import ./dialogue { Line }
import ./limits { Limits }

// The translator's name, and the order's id.
pub type OrderKey = (Text, Text)

// One ordered line, as it was when it was ordered. The translator refers to it by `number`.
pub data Item {
  number: Int,
  conversation: Text,
  line: Line,  // This has the limit that the translator was given.
  last_sent_back: Attempt? = none,

  // The lines that had its source when it was ordered. See state/delivery_limits.stet.
  limits: Limits? = none,
}

pub spec fn Item.stands_for(self, conversation: Str, line: Line) -> Bool {
  @conversation == conversation and @line.id == line.id and @line.source == line.source
}

// An item that was saved without its `limits` takes the ordered limit as its own line's.
pub fn Item.ordered_limits(self) -> Limits {
  @limits else Map.of_pairs([((@conversation, @line.id), @line.max_length)])
}

// Translators number their tries at each item, which tells a new one from one that's been seen.
pub type Attempt = Int where it >= 1

pub data Delivery is Json { item: Int, attempt: Attempt, text: Text }
pub data Rejection { item: Int, attempt: Attempt, reasons: List<Text> }

// An order is saved with its document before it's sent, so that every try sends the same one.
pub type Stage = unsent(document: Text) | sent(next: Reminder)

// A reminder is sent `at` that time, if the order is still open.
pub data Reminder { number: Int, due: Moment, at: Moment }

pub data Order {
  translator: Text,
  language: Text,
  open_items: List<Item>,
  stage: Stage,
  review_edition: Int = 0,  // The edition of its language's reviews that it was drafted from.
}

pub spec fn Order.word_count(self) -> Int { @open_items.sum(item => item.line.source.word_count()) }

pub fn Order.open_words(self) -> Size {
  claim result == @word_count()

  @open_items.sum(item => item.line.source.words())
}

// The words that a translator has in these orders.
pub spec fn words_with(orders: [Order], translator: Str) -> Int {
  orders.sum(order => if order.translator == translator { order.word_count() } else { 0 })
}

pub spec fn Order.is_for(self, conversation: Str, language: Str) -> Bool {
  @language == language and any item in @open_items { item.conversation == conversation }
}

pub fn Order.conversations(self) -> Set<Text> {
  claim every name: Text {
    result.has(name) == any item in @open_items { item.conversation == name }
  }

  Set.of(@open_items.map(item => copy item.conversation))
}

pub fn Order.repeats_a_source(self) -> Bool {
  Set.of(@open_items.map(item => copy item.line.source)).size < @open_items.size
}

// Items may be closed and the document sent, but nothing may be added or reworded.
pub fn Order.is_what_is_left_of(self, earlier: Order) -> Bool {
  lines = Map.of(earlier.open_items, item => (item.number, copy item.line))
  @translator == earlier.translator
    and @language == earlier.language
    and (@stage is :sent(_) or @stage == earlier.stage)
    and @open_items.all(item => lines.get(item.number) == item.line)
}

pub fn Order.mark_sent(edit self, due: Moment) {
  @stage = :sent(Reminder { number: 1, due, at: due })
}

pub fn Order.reminder_to_send(self, now: Moment) -> Reminder? {
  if @stage is :sent(next) and next.at <= now { next } else { none }
}

pub fn Order.mark_reminded(edit self, sent: Reminder, again_at: Moment) {
  @stage = :sent(Reminder { number: sent.number + 1, due: sent.due, at: again_at })
}

// Pairs each open item with its latest delivery, unless that has been sent back already.
pub fn Order.new_deliveries(self, deliveries: [Delivery]) -> List<(Item, Delivery)> {
  claim every (item, delivery) in result {
    delivery.item == item.number
      and deliveries.has(delivery)
      and any open in @open_items { identical(open, item) }
  }

  // No delivery is overlooked, unless it has been sent back or followed by another.
  claim every open in @open_items {
    every it in deliveries {
      if it.item == open.number and it.attempt > (open.last_sent_back else 0) {
        any (_, found) in result { found.item == it.item and found.attempt >= it.attempt }
      }
    }
  }

  var latest = Map<Int, Delivery>()
  in_order = deliveries.sorted_by(it => it.attempt)
  for at, delivery in in_order {
    invariant every it in in_order[..at] {
      latest.get(it.item) is some(found) and found.attempt >= it.attempt
    }

    latest[delivery.item] = delivery
  }

  @open_items.filter_map(item => {
    delivery = try latest.get(item.number)
    if item.last_sent_back is some(attempt) and delivery.attempt <= attempt { return none }
    (copy item, copy delivery)
  })
}

// An item with a new delivery is waiting for the studio, and not for the translator.
pub fn Order.owed_items(self, deliveries: [Delivery]) -> List<Item> {
  delivered = Set.of(@new_deliveries(deliveries).map(((item, _)) => item.number))
  @open_items.filter(item => not delivered.has(item.number))
}

pub fn Order.mark_sent_back(edit self, rejections: [Rejection]) {
  attempts = Map.of(rejections, it => (it.item, it.attempt))
  for edit item in @open_items {
    if attempts.get(item.number) is some(attempt) { item.last_sent_back = attempt }
  }
}
