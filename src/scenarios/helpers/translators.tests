// Hiring translators, having them deliver, and reading what the portal was sent.
import server/scenarios { Peers, wait, write_file }
import /src/portal { OrderDocument }
import ./fake_portal { FakePortal }
import ./starts { a_moment }

// This only says which fake `Peers` is. Each test has its own.
with Peers = FakePortal {}

// Makes these the translators, each with that capacity.
pub fn hire(team: [(Str, Int)], languages: Str = `"de"`) {
  for (name, capacity) in team { Peers.set_capacity(name, capacity) }
  listed = team.map(((name, capacity)) => {
    "\{\"name\": \"{name}\", \"languages\": [{languages}], \"capacity\": {capacity}}"
  })

  write_file("team.json", "\{\"translators\": [{listed.join(",")}]}")
}

pub const both_languages = `"de", "fr"`

pub fn hand_in(translation: Str, text: Str = "Köp") {
  Peers.deliver("de", text, translation)
  wait(a_moment)
}

// Every item that's still owed gets this translation, or "Salut" if it's French.
pub fn hand_in_owed(german: Str) {
  Peers.deliver_each((language, _) => if language == "de" { german } else { "Salut" })
  wait(a_moment)
}

pub fn ordered_from() -> Text {
  Peers.orders.values().map(it => copy it.translator).join(" ")
}

pub fn orders_in(language: Str) -> List<OrderDocument> {
  Peers.orders.values().map(it => copy it.document).filter(it => it.language == language)
}

// Returns the conversations in each order, as in "a+c b".
pub fn packing_of(documents: [OrderDocument]) -> Text {
  documents.map(it => it.conversations.map(script => copy script.name).sorted().join("+")).join(" ")
}

pub fn rejection(attempt: Int, reason: Str) -> Text {
  `{"rejections":[{"item":1,"attempt":` + "{attempt}" + `,"reasons":["` + reason + `"]}]}`
}
