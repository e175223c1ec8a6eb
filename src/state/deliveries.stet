// Judging what translators deliver, and keeping what's good.
part of state

// `outdated` counts the accepted translations whose source no line has any more. `undecided` has
// the items whose deliveries can't be judged until a file is mended.
pub data Receipt {
  accepted: Int = 0,
  outdated: Int = 0,
  conversations_to_publish: Set<Text> = Set(),
  rejections: List<Rejection> = [],
  undecided: Set<Int> = Set(),
}

// Each new translation was delivered for an item with that very source, in the order's language.
spec fn adds_only_deliveries(
  before: State,
  after: State,
  order: Order,
  deliveries: [Delivery],
) -> Bool {
  every key: memory.Key {
    if after.memory.row(key) is some(entry) {
      every it in entry.translations {
        (before.memory.row(key) is some(had) and had.translations.has(it))
          or (it.language == order.language and any item in order.open_items {
            item.line.source == entry.source and any delivery in deliveries {
              delivery.item == item.number and delivery.text == it.text
            }
          })
      }
    }
  }
}

// A translation is kept under the source that was ordered, even if the line has changed since. It
// has been paid for, and the line may be edited back.
pub fn State.receive(edit self, key: OrderKey, deliveries: [Delivery]) -> Receipt {
  claim keeps_work(old self, self)
  claim (old @orders).row(key) is some(open)
    and adds_only_deliveries(old self, self, open, deliveries)

  order = @open_order(key)
  arrivals = order.new_deliveries(deliveries)
  sources = arrivals.map(((item, _)) => copy item.line.source)
  (current, hidden) = (@current_limits_of(sources), @hidden_limits_of(sources))
  var receipt = Receipt {}, finished = Set<Int>()
  for (item, delivery) in arrivals {
    invariant keeps_work(old self, self)
    invariant adds_only_deliveries(old self, self, order, deliveries)

    source = item.line.source
    max_length = limits.for_delivery(@last_limits(item), current[source])
    line = Line { ..item.line, max_length }

    // The delivery stays new, so it's checked again in each round until the file is mended.
    if @is_verdict_in_doubt(
      item,
      line,
      order.language,
      delivery.text,
      current[source],
      hidden[source],
    ) {
      receipt.undecided.add(item.number)
      continue
    }

    faults = @edit_entry(line.source, entry => entry.receive(line, order.language, delivery.text))
    if not faults.is_empty() {
      reasons = faults.map(fault => fault.reason())
      receipt.rejections.push(Rejection { item: item.number, attempt: delivery.attempt, reasons })
      continue
    }

    finished.add(item.number)
    @forget_lost_lines(source)
    users = @conversations.all_with_key(it => it.source, memory.key(line.source)).keys()
    if users.is_empty() { receipt.outdated += 1 }
    receipt.conversations_to_publish.extend(users)
  }

  @edit_order(key, it => it.open_items.retain(item => not finished.has(item.number)))
  for name in order.conversations().union(receipt.conversations_to_publish) {
    @start_afresh_if_done(name, order.language)
  }

  Receipt { ..receipt, accepted: finished.size }
}
