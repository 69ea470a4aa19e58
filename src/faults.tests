// Results have to survive a kill, a power failure, a failing disk and a second run at any moment.
import io
import tasks
import server/scenarios { check_concurrent, run_command, write_file }
import ./machine {
  exists, loads, metadata, names_in_tree, on_machine, own_files, record_run, run_with_pause,
  sync_to, text_of, with_inputs, write_plan,
}

const before = """
  option kg=a
  set car: kg = 1
  option kg=b
  set car: kg = 2
  option kg=retired
  set car: kg = 3
  option kg=unused
  """

// Swaps two folders, moves them a level down, unshares a file, and adds, retires and removes one.
const after = """
  writes track/mesh
  option kg=a
  set car: kg = 2
  option kg=b
  set car: kg = 1
  option kg=new
  set car: kg = 4
  option wet=no
  """

fn car_with(kg: Int) -> Text { "wing = 1\nkg = {kg}\n" }

// Each result is a copy of the input that produced it.
fn finish_runs() {
  _ = sync_to(before)
  for index, name in ["a", "b", "retired"] {
    write_file("tree/kg={name}/time", car_with(index + 1))
  }

  on_machine(() => io.sync_tree("."))
}

fn expect_every_result_beside_its_inputs() {
  names = names_in_tree()
  folders = names.filter_map(name => copy name.strip_suffix("/time"))
  expect folders.size == 3 and not folders.any(folder => folder.starts_with(".variants"))
  for folder in folders {
    expect text_of("tree/{folder}/time") == text_of("tree/{folder}/car")
    expect text_of("tree/{folder}/track/mesh") == "mesh"
  }
}

test "whatever fails, no result is lost, and the next run finishes the job" with scenarios {
  set_time_limit(300s)
  with_inputs(() => {
    finish_runs()
    write_plan(after)
    simulate(() => { _ = run_command("plan tree") })
    expect_every_result_beside_its_inputs()

    expect run_command("plan tree").exit_code == 0
    scenarios.power_loss()
    expect_every_result_beside_its_inputs()
    expect sync_to(after) == [
      "keep     kg=a/wet=no (has results)",
      "keep     kg=b/wet=no (has results)",
      "keep     kg=new/wet=no",
    ]
    expect text_of("tree/kg=a/wet=no/time") == car_with(2)
    expect metadata("tree/kg=a/wet=no/track/mesh").links == 1 and not exists("tree/kg=unused")
  })
}

test "whatever fails, a new variant appears whole or not at all" with scenarios {
  set_time_limit(300s)
  with_inputs(() => {
    write_plan("option kg=a\nset car: kg = 1")
    on_machine(() => io.sync_tree("."))
    mine = own_files([])
    simulate(() => { _ = run_command("plan tree") })
    expect own_files([]) == mine
    if exists("tree/kg=a") {
      expect text_of("tree/kg=a/car") == car_with(1) and text_of("tree/kg=a/track/mesh") == "mesh"
    }

    expect run_command("plan tree").exit_code == 0
    expect sync_to("option kg=a\nset car: kg = 1") == ["keep     kg=a"]
    expect not exists("tree/retired")
  })
}

test "two runs at once act as if one ran after the other" with scenarios {
  set_time_limit(300s)
  with_inputs(() => {
    finish_runs()
    write_file("other", machine.header + after)
    check_concurrent("other tree", each("plan tree", "-n other tree"), reads: ["-n plan tree"])
  })
}

// The fake simulator adds a line to `laps` each time that it's started. This goes by size, since a
// power failure may garble that line in a folder that didn't finish.
fn expect_no_folder_was_run_twice() {
  names = names_in_tree()
  for name in names.filter(name => name.ends_with("/laps")) {
    expect text_of("tree/{name}") is some(laps) and laps.size <= "lap\n".size
  }
}

fn has_whole_results(folder: Str) -> Bool {
  text_of("tree/{folder}/laps") == "lap\n"
    and text_of("tree/{folder}/variant.log") == "sh sim\n"
    and text_of("tree/{folder}/out/result") == text_of("tree/{folder}/car")
}

test "whatever fails, a finished folder has all its results, and none is run twice" with scenarios {
  set_time_limit(300s)
  with_inputs(() => {
    kg = each(1, 0, 99)  // These succeed, exit with 7 and change an input.
    options = loads("a={kg}")
    _ = sync_to(options)
    on_machine(() => io.sync_tree("."))
    run = simulate(() => run_command("--run plan tree"))
    was_started = text_of("tree/f=a/laps") != ""
    scenarios.power_loss()

    lines = sync_to(options)
    is_finished = lines == ["keep     f=a (finished)"]
    if run.stdout.contains("done") { expect is_finished }
    if is_finished { expect kg == 1 and has_whole_results("f=a") }
    if was_started { expect lines != ["keep     f=a"] }
    expect lines != ["keep     f=a (has results)"]

    expect run_command("--run plan tree").exit_code == if kg == 1 { 0 } else { 4 }
    expect has_whole_results("f=a") == (kg == 1)
    expect_no_folder_was_run_twice()
  })
}

// Two fake shells can mistake each other's folders if one is held up, so test/simulators.sh has the
// race for many variants.
test "two --runs and an update at once run a variant exactly once" with scenarios {
  set_time_limit(300s)
  with_inputs(() => {
    options = loads("a=1")
    write_plan(options)
    commands: List<Str> = ["--run --jobs 2 plan tree", "--run plan tree", "plan tree"]
    runs = simulate(only: [:slow], () => tasks.map(commands, command => run_command(command)))
    expect runs.all(run => run.exit_code == 0)
    expect runs.sum(run => run.stdout.count("done ")) == 1
    expect not runs.any(run => run.stdout.contains("unfinished"))
    expect sync_to(options) == ["keep     f=a (finished)"]
    expect has_whole_results("f=a") and not exists("tree/retired")
  })
}

test "a folder isn't taken for unfinished, at whatever moment of an update it finishes"
    with scenarios {
  set_time_limit(300s)
  with_inputs(() => {
    _ = sync_to(loads("a=1"))

    // A pause stops every process, so the test plays the run that has the folder.
    held = on_machine(() => io.File.of(io.Folder.open_to_edit("tree/f=a").into_handle(), "f=a"))
    on_machine(() => held.lock())
    on_machine(() => record_run(io.Folder.open_to_edit("tree/f=a"), "sh sim", is_finished: false))
    (run, _) = run_with_pause("--run plan tree", () => {
      on_machine(() => record_run(io.Folder.open_to_edit("tree/f=a"), "sh sim", is_finished: true))
      on_machine(() => held.unlock())
    }, last_operation: 250)

    expect run.exit_code == 0
    expect run.stdout is "keep     f=a (running)\n" | "keep     f=a (finished)\n"
  })
}
