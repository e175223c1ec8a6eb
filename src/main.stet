// The command: it reads the options, opens the store, and runs the tasks until it's told to stop.
import cli
import io
import settings
import tasks
import server/saved_state
import ./roster { Roster }
import ./state { database }
import ./watcher

// Turns writers' edits into translation orders, and publishes what comes back.
data Options {
  dialogue: cli.File,     // the writers' folder, with a file for each conversation
  translators: cli.File,  // the translators, with their languages and capacities
  published: cli.File,    // where to put the translations, in a folder for each language
  data: cli.File,         // where to keep the orders and the translation memory
}

Options is cli.Cli {
  dialogue as "--dialogue FOLDER"
  published as "--published FOLDER"
  data as "--data FOLDER"
}

// Every step is safe to interrupt, so SIGTERM and Ctrl-C don't wait for any of them.
fn until_stopped<E>(work: fn() fails E) {
  tasks.cancel_when(
    () => work() catch e {
      if not tasks.is_canceled() { fail e }
    },
    () => { _ = Signal.wait_for_term() },
  )
}

fn overlap(a: Path, b: Path) -> Bool { io.is_within(a, b) or io.is_within(b, a) }

fn main() -> u8 {
  options = cli.read<Options>("dispatcher") catch e { return cli.report(e) }
  team = settings.json_file<Roster>(options.translators.path())
  folders = watcher.Folders {
    dialogue: options.dialogue.path(),
    published: options.published.path(),
  }

  if overlap(folders.dialogue, folders.published) {
    return cli.report(cli.invalid("dispatcher", "--dialogue and --published overlap"))
  }

  with saved_state.Store = database.open_in(options.data.path()) {
    state.change((saved, _) => saved.publish_in(team.languages()))
    database.upkeep().run(() => until_stopped(() => watcher.run(folders)))
  }

  0
}
