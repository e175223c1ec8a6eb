// Placing an order, and keeping it until it's closed.
part of state

// Returns false, and orders nothing, if a conversation or a review has changed since the order was
// drafted, or a conversation may no longer go to its translator, or share an order.
pub fn State.place(edit self, id: Str, order: Order, quiet_since: Moment) -> Bool {
  claim result
    == (not (old @held_languages).has(order.language)
      and order.review_edition == (old self).review_edition(order.language)
      and (old self).is_kept_apart(order)
      and every item in order.open_items {
        (old @conversations).row(item.conversation) is some(it)
          and it.changed_at <= quiet_since
          and (not (old self).passed_over_for(item.conversation, order.language)
              .has(order.translator)
            or (old self).has_part_on_order(order.translator, item.conversation, order.language))
      })

  claim if result {
    identical(@orders.row((order.translator, id)), some(order))
  } else {
    identical(self, old self)
  }

  claim keeps_work(old self, self)

  if @held_languages.has(order.language) { return false }
  if order.review_edition != @review_edition(order.language) { return false }

  is_current = order.conversations().all(name => {
    @conversations.read(name, it => it.has_settled(quiet_since)) == true
      and @may_have(order.translator, name, order.language)
      and (not @is_ordered_alone(name, order.language)
        or order.open_items.all(item => item.conversation == name))
  })

  if not is_current { return false }
  for item in order.open_items {
    @edit_entry(item.line.source, entry => entry.mark_ordered(order.language))
  }

  @orders.insert((order.translator, id), order)
  true
}

pub fn State.open_order(self, key: OrderKey) -> Order {
  @orders.get(key) else panic("an order stays open until its own courier closes it")
}

// An order is closed once it has no open items.
pub fn State.edit_order(edit self, key: OrderKey, edits: fn(edit Order)) {
  var order = @open_order(key)
  edits(edit order)
  if order.open_items.is_empty() { @orders.remove(key) } else { @orders.put(key, order) }
}

// The portal has taken the order, so its conversations may share one again.
pub fn State.mark_sent(edit self, key: OrderKey, due: Moment) {
  order = @open_order(key)
  for name in order.conversations() { @ordered_alone.remove((name, order.language)) }
  @edit_order(key, it => it.mark_sent(due))
}

// Returns the translators who have part of the conversation on order.
fn State.working_on(self, name: Str, language: Str) -> List<Text> {
  claim every translator: Text {
    result.has(translator) == @has_part_on_order(translator, name, language)
  }

  var found = List<Text>()
  for row in @orders.all_with_key(it => it.conversation, name) {
    invariant every translator in found { @has_part_on_order(translator, name, language) }
    invariant every key: OrderKey {
      if @orders.row(key) is some(it) and it.is_for(name, language) {
        _rest.rows_left().has(key) or found.has(it.translator)
      }
    }

    order = row.value()
    if order.language == language and order.open_items.any(item => item.conversation == name) {
      found.push(order.translator)
    }
  }

  found
}

spec fn State.has_part_on_order(self, translator: Str, name: Str, language: Str) -> Bool {
  any key: OrderKey {
    @orders.row(key) is some(it) and it.translator == translator and it.is_for(name, language)
  }
}
