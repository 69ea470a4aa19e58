import file_details
import server/scenarios {
  CommandResult, HostProcess, remove_file, run_command, start_command, wait, write_file,
}
import ./machine { exists, loads, on_machine, refused, sync_to, text_of, with_inputs, write_plan }

fn printed(exit_code: Int, lines: [Str]) -> CommandResult {
  CommandResult { exit_code, stdout: lines.map(line => "{line}\n").join("") }
}

test "the command runs where it's still needed, as the plan changes" with scenarios {
  with_inputs(() => {
    write_plan(loads("a=30 b=0 c=60"))
    added: List<Str> = ["add      f=a", "add      f=b", "add      f=c"]
    expect run_command("--dry-run --run plan tree")
      == printed(0, added + ["start    f=a", "start    f=b", "start    f=c"])
    expect not exists("tree")
    expect run_command("--run plan tree")
      == printed(4, added + ["done     f=a", "failed   f=b (exit 7)", "done     f=c"])
    expect text_of("tree/f=a/out/result") == text_of("tree/f=a/car")

    expect sync_to(loads("a2=30 b=0 c=60"))
      == ["rename   f=a -> f=a2 (finished)", "keep     f=b (unfinished)", "keep     f=c (finished)"]
    expect run_command("--run plan tree") == printed(4, [
      "keep     f=a2 (finished)",
      "add      f=b",
      "keep     f=c (finished)",
      "retire   f=b -> retired/1/f=b (unfinished)",
      "failed   f=b (exit 7)",
    ])

    expect sync_to(loads("a2=30 b=0 c=60", "sh sim wet")) == [
      "add      f=a2",
      "add      f=b",
      "add      f=c",
      "retire   f=a2 -> retired/2/f=a2 (command was changed)",
      "retire   f=b -> retired/2/f=b (command was changed)",
      "retire   f=c -> retired/2/f=c (command was changed)",
    ]
    expect sync_to(loads("a2=30 b=0 c=60 d=80 e=99")) == [
      "restore  retired/2/f=a2 -> f=a2 (finished)",
      "restore  retired/2/f=b -> f=b (unfinished)",
      "restore  retired/2/f=c -> f=c (finished)",
      "add      f=d",
      "add      f=e",
      "remove   f=a2",
      "remove   f=b",
      "remove   f=c",
    ]

    write_file("tree/f=d/result.txt", "by hand\n")
    write_plan(loads("a2=30 c=60 d=80 e=99"))
    expect run_command("--run plan tree") == printed(4, [
      "keep     f=a2 (finished)",
      "keep     f=c (finished)",
      "keep     f=d (has results)",
      "keep     f=e",
      "retire   f=b -> retired/2/f=b (unfinished)",
      "failed   f=e (car was changed)",
    ])
  })
}

test "--run needs a command" with scenarios {
  with_inputs(() => {
    write_plan("option f=a")
    expect run_command(each("--run plan tree", "-n --run plan tree"))
      == refused("the plan has no `run` line, which --run needs")
    expect not exists("tree")
  })
}

// Leaves f=a running for most of an hour, with f=b waiting for its turn.
fn start_long_run() -> HostProcess {
  write_plan(loads("a=40 b=1"))
  run = start_command("--run plan tree")
  wait(1m)
  run
}

test "a running folder is kept, even by a second --run, which takes the others" with scenarios {
  with_inputs(() => {
    first = start_long_run()
    kept: List<Str> = ["keep     f=a (running)", "keep     f=b"]
    expect run_command("plan tree") == printed(0, kept)
    expect run_command("-n --run plan tree") == printed(0, kept + ["start    f=b"])
    expect run_command("--run plan tree") == printed(0, kept + ["done     f=b"])

    expect first.wait_for_exit(2h) == 0
    expect first.stdout().lines()[2..] == ["done     f=a", "skip     f=b"]
    expect text_of("tree/f=a/laps") == "lap\n" and text_of("tree/f=b/laps") == "lap\n"
  })
}

test "an update that would move or change a running folder is refused" with scenarios {
  with_inputs(() => {
    _ = start_long_run()
    write_plan(
      each(loads("z=40"), loads("b=1"), loads("a=40", "sh other"), "writes track\n{loads("a=40")}")
    )
    expect run_command("{each("", "-n", "--run")} plan tree")
      == refused("f=a is in use: it's locked")
    expect exists("tree/f=b") and not exists("tree/retired")
  })
}

test "a folder is skipped if it's no longer fit to run in when its turn comes" with scenarios {
  with_inputs(() => {
    run = start_long_run()
    var locks = List<io.Lock>()
    match each(0..9) {
      0 => locks.push(on_machine(() => io.lock("tree/f=b/")))
      1 => locks.push(on_machine(() => io.lock("tree/f=b/", shared: true)))
      2 => _ = sync_to(loads("a=40 c=1"))
      3 => _ = sync_to(loads("a=40 b=2"))
      4 => write_file("tree/f=b/{each("result", "laps", "car", ".variant")}", "by hand")
      5 => remove_file("tree/f=b/.variant")
      6 => on_machine(() => file_details.make_hard_link("tree/f=b/laps", "laps"))
      7 => {
        on_machine(() => io.rename("tree/f=b", "mine"))
        machine.symlink("../mine", "tree/f=b")
      }
      else => {
        // Another plan builds it again with the same inputs, but links one that this run writes.
        on_machine(() => io.remove_tree("tree/f=b"))
        write_file("plan", "base base\nlink *\nwrites laps\n{loads("a=40 b=1")}")
        expect run_command("plan tree").exit_code == 0
      }
    }

    expect run.wait_for_exit(2h) == 0
    expect run.stdout().lines()[2..] == ["done     f=a", "skip     f=b"]
    expect not exists("tree/f=b/variant.log")
  })
}

test "with --run, a variant with an unfinished folder gets a spare one by the usual rules"
    with scenarios {
  with_inputs(() => {
    write_plan(loads("a=0"))
    expect run_command("--run plan tree").exit_code == 4
    expect sync_to(loads("a=0 b=0")) == ["keep     f=a (unfinished)", "add      f=b"]
    write_plan(loads("a=0"))
    expect run_command("--run plan tree") == printed(4, [
      "rename   f=b -> f=a",
      "retire   f=a -> retired/1/f=a (unfinished)",
      "failed   f=a (exit 7)",
    ])
  })
}

test "a command that can't be started doesn't stop the others" with scenarios {
  with_inputs(() => {
    _ = sync_to(loads("a=1 b=2"))
    Exec.register_once("/bin/sh", exec.Script { runnable: false })
    result = run_command("--run plan tree")
    error = "/bin/sh: the path or the operation is invalid"
    expect result.stdout.lines()[2..] == ["failed   f=a ({error})", "done     f=b"]
    expect result.exit_code == 3 and result.stderr == "variants: {error}\n"
  })
}
