import server/scenarios { run_command, start_command, wait }
import ./machine { exists, loads, sync_to, with_inputs, write_plan }

fn started() -> Text {
  ["a", "b", "c", "d", "e"].filter(name => exists("tree/f={name}/variant.log")).join("")
}

test "commands start in the plan's order, as many at once as --jobs allows" with scenarios {
  with_inputs(() => {
    _ = sync_to(loads("e=1 d=40 c=0 b=40 a=2"))
    (flag, expected) = each(
      ("", "de"),
      ("--jobs 2", "bcde"),
      ("--jobs 3", "abcde"),
      ("--jobs 999999999999", "abcde"),
    )
    run = start_command("--run {flag} plan tree")
    wait(10m)
    expect started() == expected

    // A line is printed as soon as it and those before it are known.
    expect run.stdout().lines()[5..] == ["done     f=e"]
    expect run.wait_for_exit(3h) == 4
    expect run.stdout().lines()[6..]
      == ["done     f=d", "failed   f=c (exit 7)", "done     f=b", "done     f=a"]
  })
}

test "--jobs needs --run, and at least 1" with scenarios {
  with_inputs(() => {
    write_plan(loads("a=1"))
    flags = each("--jobs 1", "-n --jobs 2", "--run --jobs 0", "--run --jobs -1", "--run --jobs x")
    expect run_command("{flags} plan tree").exit_code == 2 and not exists("tree")
  })
}

test "in whatever order commands end, each line comes as early as it can" (endings: List<u8>) {
  var progress = Progress {}, is_known = List.filled(endings.size, false), lines = List<Text>()
  for at in List.filled_by(endings.size, at => at).sorted_by(at => endings[at]) {
    lines += progress.report(at, "{at}")
    is_known[at] = true
    expect lines == List.filled_by(is_known.find(false) else endings.size, line => "{line}")
  }
}
