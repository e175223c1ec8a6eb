// The translators' portal. README.md describes its calls.
import error
import json { Json }
import time
import web
import ./dialogue { MaxLength, Source }
import ./hints { Hint }
import ./orders { Delivery, Item, OrderKey, Rejection, Reminder }
import ./reviews { Mark }

// A line with an `item` is ordered, and has hints and any marks. The others are there to be read,
// with any translation they have.
pub data ScriptLine {
  id: Text,
  source: Source,
  max_length: MaxLength?,
  item: Int? = none,
  hints: List<Hint>? = none,
  revise: List<Mark>? = none,
  translation: Text? = none,
}

pub data Script { name: Text, lines: List<ScriptLine> }

pub data OrderDocument is Json {
  language: Text,
  words: Size,
  turnaround_seconds: time.Seconds,
  conversations: List<Script>,
}

// `problem` says what's wrong with the last delivery that couldn't be read.
pub data OrderStatus { deliveries: List<Delivery> = [], canceled: Bool, problem: Text? = none }

data ListedStatus is Json { deliveries: List<json.RawJson>, canceled: Bool = false }
data Rejections is Json { rejections: List<Rejection> }
data Overdue is Json { due: Moment, items: List<Int> }

pub type Portal { api: web.Client }

// A call that failed. The portal may have acted on it, unless it answered with a refusal.
pub data Trouble { message: Text, is_refusal: Bool }

// Only 422 is a refusal. A 401 or a 404 may come from a wrong setting, and says nothing of whether
// an earlier try got through.
fn trouble(cause: error.Error) -> Trouble {
  Trouble { message: cause.operator_message(), is_refusal: cause.code == "422" }
}

pub fn Portal.from_env() -> Portal {
  api = web.from_env(url: "PORTAL_URL", bearer: "PORTAL_TOKEN")
  Portal { api: web.Client { ..api, timeout: 30s } }
}

fn address(key: OrderKey) -> Url { "/translators/{key.0}/orders/{key.1}" }

fn Portal.write(self, method: Str, path: Url, body: Str) {
  _ = @api.request(path, web.Request { method, body: :json(body) }) catch e { fail trouble(e) }
}

pub fn Portal.send_order(self, key: OrderKey, document: Str) {
  @write("PUT", address(key), document)
}

// A malformed delivery is listed for as long as its order lasts, so it mustn't hide the others.
pub fn Portal.status(self, key: OrderKey) -> OrderStatus {
  listed = @api.get_json<ListedStatus>(address(key)) catch e { fail trouble(e) }
  var status = OrderStatus { canceled: listed.canceled }
  for at, entry in listed.deliveries {
    delivery = entry.decode<Delivery>() catch e {
      status.problem = "deliveries[{at}] is ignored: {e}"
      continue
    }

    status.deliveries.push(delivery)
  }

  status
}

pub fn Portal.send_back(self, key: OrderKey, rejections: [Rejection]) {
  @write("POST", "{address(key)}/rejections", json.encode(Rejections { rejections }))
}

pub fn Portal.remind(self, key: OrderKey, reminder: Reminder, owed: [Item]) {
  overdue = Overdue { due: reminder.due, items: owed.map(item => item.number) }
  @write("PUT", "{address(key)}/reminders/{reminder.number}", json.encode(overdue))
}
