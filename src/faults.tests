// Results have to survive a kill, a power failure, a failing disk and a second run at any moment.
import io
import server/scenarios { check_concurrent, run_command, write_file }
import ./machine {
  exists, metadata, on_machine, own_files, sync_to, text_of, with_inputs, write_plan,
}

const before = """
  option kg=a
  set car: kg = 1
  option kg=b
  set car: kg = 2
  option kg=retired
  set car: kg = 3
  option kg=unused
  """

// Swaps two folders, moves them a level down, unshares a file, and adds, retires and removes one.
const after = """
  writes track/mesh
  option kg=a
  set car: kg = 2
  option kg=b
  set car: kg = 1
  option kg=new
  set car: kg = 4
  option wet=no
  """

fn car_with(kg: Int) -> Text { "wing = 1\nkg = {kg}\n" }

// Each result is a copy of the input that produced it.
fn finish_runs() {
  _ = sync_to(before)
  for index, name in ["a", "b", "retired"] {
    write_file("tree/kg={name}/time", car_with(index + 1))
  }

  on_machine(() => io.sync_tree("."))
}

fn expect_every_result_beside_its_inputs() {
  names = on_machine(() => io.walk("tree", enter: _ => true).map(entry => copy entry.name))
  folders = names.filter_map(name => copy name.strip_suffix("/time"))
  expect folders.size == 3 and not folders.any(folder => folder.starts_with(".variants"))
  for folder in folders {
    expect text_of("tree/{folder}/time") == text_of("tree/{folder}/car")
    expect text_of("tree/{folder}/track/mesh") == "mesh"
  }
}

test "whatever fails, no result is lost, and the next run finishes the job" with scenarios {
  set_time_limit(300s)
  with_inputs(() => {
    finish_runs()
    write_plan(after)
    simulate(() => { _ = run_command("plan tree") })
    expect_every_result_beside_its_inputs()

    expect run_command("plan tree").exit_code == 0
    scenarios.power_loss()
    expect_every_result_beside_its_inputs()
    expect sync_to(after) == [
      "keep     kg=a/wet=no (has results)",
      "keep     kg=b/wet=no (has results)",
      "keep     kg=new/wet=no",
    ]
    expect text_of("tree/kg=a/wet=no/time") == car_with(2)
    expect metadata("tree/kg=a/wet=no/track/mesh").links == 1 and not exists("tree/kg=unused")
  })
}

test "whatever fails, a new variant appears whole or not at all" with scenarios {
  set_time_limit(300s)
  with_inputs(() => {
    write_plan("option kg=a\nset car: kg = 1")
    on_machine(() => io.sync_tree("."))
    mine = own_files([])
    simulate(() => { _ = run_command("plan tree") })
    expect own_files([]) == mine
    if exists("tree/kg=a") {
      expect text_of("tree/kg=a/car") == car_with(1) and text_of("tree/kg=a/track/mesh") == "mesh"
    }

    expect run_command("plan tree").exit_code == 0
    expect sync_to("option kg=a\nset car: kg = 1") == ["keep     kg=a"]
    expect not exists("tree/retired")
  })
}

test "two runs at once act as if one ran after the other" with scenarios {
  set_time_limit(300s)
  with_inputs(() => {
    finish_runs()
    write_file("other", machine.header + after)
    check_concurrent("other tree", each("plan tree", "-n other tree"), reads: ["-n plan tree"])
  })
}
