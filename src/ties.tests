// Which variant gets a folder, when the command or the names in it change.
import server/scenarios { write_file }
import ./machine { exists, run_with_pause, simulate_in, sync_to, with_inputs, write_plan }

// Returns a `run` line, and an option for each of these labels.
fn options(command: Str, all_labels: Str) -> Text {
  "run {command}\n" + all_labels.words().map(label => "option {label}\n").join("")
}

test "one seed's results never pass for another's, though their files are the same" with scenarios {
  with_inputs(() => {
    _ = sync_to(options(`sim {{n}}`, "n=1 n=2"), "--run")
    expect sync_to(options(`sim {{n}}`, "n=1 n=3"), "--run") == [
      "keep     n=1 (finished)",
      "add      n=3",
      "retire   n=2 -> retired/1/n=2 (finished)",
      "done     n=3",
    ]
    expect sync_to(options(`sim {{n}}`, "n=3 n=2 n=1"), "--run") == [
      "keep     n=3 (finished)",
      "restore  retired/1/n=2 -> n=2 (finished)",
      "keep     n=1 (finished)",
    ]
    expect Exec.calls.filter(call => call[0] == "/bin/sh").map(call => copy call[3])
      == ["sim 1", "sim 2", "sim 3"]
  })
}

test "results follow their command when its group is renamed" with scenarios {
  with_inputs(() => {
    _ = sync_to(options(`sim {{n}}`, "n=1 n=2"), "--run")
    expect sync_to(options(`sim {{seed}}`, "seed=2 seed=1"), "--run")
      == ["rename   n=2 -> seed=2 (finished)", "rename   n=1 -> seed=1 (finished)"]
  })
}

test "a new run line only retires the folders whose command it changes" with scenarios {
  with_inputs(() => {
    (first, second) = each((`sim 2`, `sim {{n}}`), (`sim {{n}}`, `sim 2`))
    _ = sync_to(options(first, "n=1 n=2"), "--run")
    if each(false, true) { write_file("tree/n=1/car", "by hand") }
    expect sync_to(options(second, "n=1 n=2")) == [
      "add      n=1",
      "keep     n=2 (finished)",
      "retire   n=1 -> retired/1/n=1 (command was changed)",
    ]
  })
}

test "a folder goes by the command that it ran, whatever it's been named since" with scenarios {
  with_inputs(() => {
    _ = sync_to(options(`sim {{n}}`, "n=1"), "--run")
    expect sync_to("option n=2") == ["rename   n=1 -> n=2 (finished)"]
    expect sync_to(options(`sim {{n}}`, "n=2 n=1"))
      == ["add      n=2", "rename   n=2 -> n=1 (finished)"]
  })
}

test "my own results don't go to another seed, though an unused folder does" with scenarios {
  with_inputs(() => {
    _ = sync_to(options(`sim {{n}}`, "n=1 n=2"))
    write_file("tree/n=1/time", "by hand")
    expect sync_to(options(`sim {{n}}`, "n=3 n=4"), "--run") == [
      "rename   n=2 -> n=3",
      "add      n=4",
      "retire   n=1 -> retired/1/n=1 (has results)",
      "done     n=3",
      "done     n=4",
    ]
    expect Exec.calls.filter(call => call[0] == "/bin/sh").map(call => copy call[3])
      == ["sim 3", "sim 4"]
    expect sync_to(options(`other --seed {{n}}`, "n=1"))[0]
      == "restore  retired/1/n=1 -> n=1 (has results)"
  })
}

test "my own results follow the names that the command uses, but not to a renamed group"
    with scenarios {
  with_inputs(() => {
    command = `sim {{laps}} {{seed}}`
    _ = sync_to(options(command, "laps=10 seed=7"))
    write_file("tree/laps=10/seed=7/out", "10 7\n")
    expect sync_to(options(command, "laps=10 seed=8"), "--run") == [
      "add      laps=10/seed=8",
      "retire   laps=10/seed=7 -> retired/1/laps=10/seed=7 (has results)",
      "done     laps=10/seed=8",
    ]
    expect sync_to(options(command, "seed=6 seed=7 seed=8 laps=10 sky=dry"), "--run") == [
      "add      seed=6/laps=10/sky=dry",
      "restore  retired/1/laps=10/seed=7 -> seed=7/laps=10/sky=dry (has results)",
      "rename   laps=10/seed=8 -> seed=8/laps=10/sky=dry (finished)",
      "done     seed=6/laps=10/sky=dry",
    ]
    expect sync_to(options(`sim {{laps}} {{s}}`, "s=6 s=7 s=8 laps=10"), "--run") == [
      "rename   seed=6/laps=10/sky=dry -> s=6/laps=10 (finished)",
      "add      s=7/laps=10",
      "rename   seed=8/laps=10/sky=dry -> s=8/laps=10 (finished)",
      "retire   seed=7/laps=10/sky=dry -> retired/1/seed=7/laps=10/sky=dry (has results)",
      "done     s=7/laps=10",
    ]
  })
}

test "my own results don't go to another seed, at whatever moment of an update I make them"
    with scenarios {
  set_time_limit(300s)
  with_inputs(() => {
    _ = sync_to(options(`sim {{n}}`, "n=7"))
    write_plan(options(`sim {{n}}`, "n=8"))
    (run, has_written) = run_with_pause(
      "plan tree",
      () => simulate_in("tree/n=7") or simulate_in("tree/retired/1/n=7"),
    )

    expect not exists("tree/n=8/time")
    if run.exit_code != 0 {
      expect has_written == true and run.exit_code == 3
      expect run.stderr.contains("n=7") and run.stderr.contains("changed")
      expect sync_to(options(`sim {{n}}`, "n=8")) == ["add      n=8"]
    }

    expect exists("tree/n=8") and exists("tree/retired/1/n=7/time") == (has_written == true)
  })
}
