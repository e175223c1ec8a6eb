// Starting the worker, and how long to wait for it.
import server/scenarios { HostProcess, Peers, start_command, wait }
import ./fake_portal { FakePortal }
import ./game_files { published, write_lines }
import ./translators { hand_in_owed }

// This only says which fake `Peers` is. Each test has its own.
with Peers = FakePortal {}

// Long enough for an edit to settle, and for its order to be sent.
pub const a_while = 35s

// Long enough for a delivery to be fetched and published.
pub const a_moment = 7s

// The options that tests vary.
pub data Setup {
  dialogue: Text = "dialogue",
  published: Text = "out",
  reviews: Text? = none,
  settle: Duration = 20s,
  batch_every: Duration = 4s,
}

pub const with_reviews = Setup { reviews: "reviews" }

pub fn Setup.arguments(self) -> Text {
  "--dialogue {@dialogue} --translators team.json --published {@published} --data data"
    + " --settle {@settle} --batch-every {@batch_every}"
    + " --poll-every 4s --turnaround 2m --remind-every 1m"
    + if @reviews is some(folder) { " --reviews {folder}" } else { "" }
}

pub fn start_worker(setup: Setup = Setup {}) -> HostProcess { start_command(setup.arguments()) }

// Starts the worker, and lets it order what has been written.
pub fn start_and_order(setup: Setup = Setup {}) -> HostProcess {
  worker = start_worker(setup)
  wait(a_while)
  worker
}

// Adds these conversations, which each say "Hej", and has all that has been written ordered and
// published. The translations are those of `hand_in_owed(german)`, or else like "de:Hej".
pub fn start_and_publish(
  names: [Text],
  setup: Setup = Setup {},
  german: Str? = none,
) -> HostProcess {
  for name in names { write_lines(name, ["Hej"]) }
  worker = start_and_order(setup)
  if german is some(text) {
    hand_in_owed(text)
  } else {
    Peers.deliver_all()
    wait(a_moment)
  }

  for name in names { expect published("de", name) == (german else "de:Hej") }
  worker
}
