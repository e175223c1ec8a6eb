// `in_studio` runs the real main on a simulated machine. The tests here are of how it starts and
// stops, and those of its work are in scenarios/, by subject.
import server/scenarios { Peers, peer_address, run_command, wait, write_file }
import ./scenarios/helpers/disk_changes { files_in, rename }
import ./scenarios/helpers/fake_portal { FakePortal }
import ./scenarios/helpers/game_files { published, write_lines }
import ./scenarios/helpers/starts { Setup, start_and_publish, start_worker }
import ./scenarios/helpers/translators { hire }

with Peers = FakePortal {}

pub const team_file = `{"translators": [`
  + `{"name": "anna", "languages": ["de"], "capacity": 10},`
  + `{"name": "luc", "languages": ["fr"], "capacity": 10}]}`

pub fn in_studio(story: fn()) {
  scenarios.run(
    main,
    autostart: false,
    settings: ["PORTAL_URL={peer_address("portal")}", "PORTAL_TOKEN=sesame"],
    files: [
      ("dialogue/notes.txt", "not dialogue"),
      ("reviews/notes.txt", "not a language"),
      ("team.json", team_file),
    ],
    story,
  )
}

test "a second worker can't use the same data" with scenarios {
  in_studio(() => {
    first = start_worker()
    wait(1s)
    expect run_command(Setup {}.arguments()).exit_code == 3
    expect first.exit_code() is none
  })
}

test "a mistake in the translators' file stops the start" with scenarios {
  in_studio(() => {
    (right, wrong) = each(("luc", "anna"), ("fr", "../fr"), ("10", "-1"), ("capacity", "words"))
    write_file("team.json", team_file.replace(right, wrong))
    expect run_command(Setup {}.arguments()).exit_code == 2
  })
}

test "translations can't be published over the writers' files" with scenarios {
  in_studio(() => {
    setup = each(Setup { published: "dialogue/out" }, Setup { dialogue: "out/de" })
    ended = run_command(setup.arguments())
    expect ended.exit_code == 2 and ended.stderr.contains("overlap")
  })
}

test "the reviews can't overlap the dialogue or what's published" with scenarios {
  in_studio(() => {
    setup = Setup { reviews: each("dialogue", "dialogue/new", "out/de", ".") }
    ended = run_command(setup.arguments())
    expect ended.exit_code == 2 and ended.stderr.contains("overlap")
  })
}

test "a wait of no time stops the start" with scenarios {
  in_studio(() => {
    write_lines("a", ["Hej"])
    expect run_command(Setup { settle: 0s }.arguments()).exit_code == 2
    expect files_in("out").is_empty()
  })
}

test "Ctrl-C stops the worker, and with DATA_THERE=1 it doesn't start without its data"
    with scenarios {
  in_studio(() => {
    hire([("anna", 100)])
    worker = start_and_publish(["a"])
    worker.signal(:int)
    expect worker.wait_for_exit(1s) == 0

    rename("data", "mislaid")
    expect run_command("DATA_THERE=1 " + Setup {}.arguments()).exit_code == 2
    expect published("de", "a") == "de:Hej" and Peers.orders.size == 1
  })
}
