// The command: it reads the options, opens the store, and runs the tasks until it's told to stop.
import cli
import io
import settings
import system
import tasks
import server/saved_state
import ./courier
import ./dialogue_folder { DialogueFolder }
import ./dispatcher
import ./portal { Portal }
import ./published_folder { PublishedFolder }
import ./roster { Roster }
import ./state { database }
import ./timing { Timing }
import ./watcher

// Turns writers' edits into translation orders, and publishes what comes back.
data Options {
  dialogue: cli.File,            // the writers' folder, with a file for each conversation
  translators: cli.File,         // the translators, with their languages and capacities
  published: cli.File,           // where to put the translations, in a folder for each language
  data: cli.File,                // where to keep the orders and the translation memory
  reviews: cli.File?,            // the reviewers' folder, with a folder for each language
  settle: Interval = 15m,        // how long a conversation has to go unedited before it's ordered
  batch_every: Interval = 10m,   // how often to make orders
  poll_every: Interval = 30s,    // how often to call the portal about each order
  turnaround: Interval = 48h,    // how long a translator has for an order
  remind_every: Interval = 24h,  // how often to chase an overdue order
}

type Interval = Duration where it > 0s, "must be more than 0s"

Options is cli.Cli {
  dialogue as "--dialogue FOLDER"
  published as "--published FOLDER"
  data as "--data FOLDER"
  reviews as "--reviews FOLDER"
}

// Every step is safe to interrupt, so SIGTERM and Ctrl-C don't wait for any of them.
fn until_stopped<E>(work: fn() fails E) {
  tasks.cancel_when(
    () => work() catch e {
      if not tasks.is_canceled() { fail e }
    },
    () => { _ = Signal.wait_for_term() },
  )
}

fn run_tasks(folders: watcher.Folders, team: Roster, agency: Portal, times: Timing) {
  // Someone who has left the team may still have orders to finish.
  var names = Set<Text>()
  for translator in team.translators { names.add(translator.name) }
  for (translator, _) in database.state().orders.all().keys() { names.add(translator) }

  translators = names.keys()
  _ = tasks.all(
    () => watcher.run(folders),
    () => dispatcher.run(team, times),
    () => tasks.map(translators, translator => courier.run(agency, translator, times)),
  )
}

fn overlap(a: Path, b: Path) -> Bool { io.is_within(a, b) or io.is_within(b, a) }

fn main() -> u8 {
  options = cli.read<Options>("dispatcher") catch e { return cli.report(e) }
  team = settings.json_file<Roster>(options.translators.path())
  agency = Portal.from_env()
  Options { settle, batch_every, poll_every, turnaround, remind_every, .. } = options
  times = Timing { settle, batch_every, poll_every, turnaround, remind_every }
  (dialogue, published) = (options.dialogue.path(), options.published.path())
  reviews = options.reviews?.path()

  if overlap(dialogue, published) {
    return cli.report(cli.invalid("dispatcher", "--dialogue and --published overlap"))
  }

  for (option, other) in [("--dialogue", dialogue), ("--published", published)] {
    // Reviews that can't be looked up don't stop the start. The watcher logs that, and holds
    // orders.
    if reviews is some(folder) and (overlap(folder, other) catch _ { false }) {
      return cli.report(cli.invalid("dispatcher", "--reviews and {option} overlap"))
    }
  }

  // A language's reviews are saved in one change, and may have a whole game's translations.
  storage = saved_state.Options { max_change_bytes: system.no_limit }
  with saved_state.Store = database.open_in(options.data.path(), storage) {
    state.change((saved, _) => saved.add_published_languages(team.languages()))
    state.change((saved, _) => saved.start_afresh_where_done())
    if reviews is none { state.change((saved, _) => saved.lift_holds()) }

    // The published languages stay as they are from here on.
    folders = watcher.Folders {
      dialogue: DialogueFolder(dialogue),
      published: PublishedFolder(published, database.state().published_languages),
      reviews,
    }

    database.upkeep().run(() => until_stopped(() => run_tasks(folders, team, agency, times)))
  }

  0
}
