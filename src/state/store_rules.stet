// The rules that the store holds every change to.
part of state

pub State is saved_state.Stored {
  fn rules(before: State, after: State, edit tx: saved_state.Tx) {
    tx.guard_rule("nothing is ordered twice", orders_only_what_is_needed(before, after))
    tx.guard_rule("an order is final once it's saved", orders_are_final(before, after))
    kept_translations = tx.keeps_rule("no translation is lost", keeps_translations(before, after))
    proved require kept_translations
  }
}

fn orders_only_what_is_needed(before: State, after: State) -> Bool {
  after.orders.all_changes(before.orders, (_, earlier, later) => match (earlier, later) {
    (none, some(order)) => not order.repeats_a_source() and order.open_items.all(item => {
      before.entry(item.line.source).needs_order(item.line, order.language)
        and after.entry(item.line.source).is_on_order(order.language)
    })
    else => true
  })
}

// The portal may have the order already, and its deliveries name nothing but an item's number.
fn orders_are_final(before: State, after: State) -> Bool {
  after.orders.all_changes(before.orders, (_, earlier, later) => match (earlier, later) {
    (some(had), some(has)) => has.is_what_is_left_of(had)
    else => true
  })
}

fn keeps_translations(before: State, after: State) -> Bool {
  after.memory.all_changes(before.memory, (_, earlier, later) => match (earlier, later) {
    (some(had), some(has)) =>
      has.source == had.source and memory.keeps_all(had.translations, has.translations)
    (some(had), none) => had.translations.is_empty()
    (none, _) => true
  })
}

// The same rule, over every row.
spec fn keeps_work(before: State, after: State) -> Bool {
  every key: memory.Key {
    if before.memory.row(key) is some(had) {
      after.memory.row(key) is some(has)
        and has.source == had.source
        and memory.keeps_all(had.translations, has.translations)
    }
  }
}
