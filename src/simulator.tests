import server/scenarios { CommandResult, run_command, write_file }
import ./machine { exists, loads, refused, sync_to, text_of, with_inputs, write_plan }

fn printed(exit_code: Int, lines: [Str]) -> CommandResult {
  CommandResult { exit_code, stdout: lines.map(line => "{line}\n").join("") }
}

test "the command runs where it's still needed, as the plan changes" with scenarios {
  with_inputs(() => {
    write_plan(loads("a=30 b=0 c=60"))
    added: List<Str> = ["add      f=a", "add      f=b", "add      f=c"]
    expect run_command("--dry-run --run plan tree")
      == printed(0, added + ["start    f=a", "start    f=b", "start    f=c"])
    expect not exists("tree")
    expect run_command("--run plan tree")
      == printed(4, added + ["done     f=a", "failed   f=b (exit 7)", "done     f=c"])
    expect text_of("tree/f=a/out/result") == text_of("tree/f=a/car")

    expect sync_to(loads("a2=30 b=0 c=60"))
      == ["rename   f=a -> f=a2 (finished)", "keep     f=b (unfinished)", "keep     f=c (finished)"]
    expect run_command("--run plan tree") == printed(4, [
      "keep     f=a2 (finished)",
      "add      f=b",
      "keep     f=c (finished)",
      "retire   f=b -> retired/1/f=b (unfinished)",
      "failed   f=b (exit 7)",
    ])

    expect sync_to(loads("a2=30 b=0 c=60", "sh sim wet")) == [
      "add      f=a2",
      "add      f=b",
      "add      f=c",
      "retire   f=a2 -> retired/2/f=a2 (command was changed)",
      "retire   f=b -> retired/2/f=b (command was changed)",
      "retire   f=c -> retired/2/f=c (command was changed)",
    ]
    expect sync_to(loads("a2=30 b=0 c=60 d=80 e=99")) == [
      "restore  retired/2/f=a2 -> f=a2 (finished)",
      "restore  retired/2/f=b -> f=b (unfinished)",
      "restore  retired/2/f=c -> f=c (finished)",
      "add      f=d",
      "add      f=e",
      "remove   f=a2",
      "remove   f=b",
      "remove   f=c",
    ]

    write_file("tree/f=d/result.txt", "by hand\n")
    write_plan(loads("a2=30 c=60 d=80 e=99"))
    expect run_command("--run plan tree") == printed(4, [
      "keep     f=a2 (finished)",
      "keep     f=c (finished)",
      "keep     f=d (has results)",
      "keep     f=e",
      "retire   f=b -> retired/2/f=b (unfinished)",
      "failed   f=e (car was changed)",
    ])
  })
}

test "--run needs a command" with scenarios {
  with_inputs(() => {
    write_plan("option f=a")
    expect run_command(each("--run plan tree", "-n --run plan tree"))
      == refused("the plan has no `run` line, which --run needs")
    expect not exists("tree")
  })
}
