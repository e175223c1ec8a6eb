// The command: it reads the options, opens the store, and runs the tasks until it's told to stop.
import cli
import tasks
import server/saved_state
import ./state { database }
import ./watcher

// Turns writers' edits into translation orders, and publishes what comes back.
data Options {
  dialogue: cli.File,  // the writers' folder, with a file for each conversation
  data: cli.File,      // where to keep the orders and the translation memory
}

Options is cli.Cli {
  dialogue as "--dialogue FOLDER"
  data as "--data FOLDER"
}

// Every step is safe to interrupt, so SIGTERM and Ctrl-C don't wait for any of them.
fn until_stopped<E>(work: fn() fails E) {
  tasks.cancel_when(
    () => work() catch e {
      if not tasks.is_canceled() { fail e }
    },
    () => { _ = Signal.wait_for_term() },
  )
}

fn main() -> u8 {
  options = cli.read<Options>("dispatcher") catch e { return cli.report(e) }
  folders = watcher.Folders { dialogue: options.dialogue.path() }
  with saved_state.Store = database.open_in(options.data.path()) {
    database.upkeep().run(() => until_stopped(() => watcher.run(folders)))
  }

  0
}
