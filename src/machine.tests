// What the end-to-end tests share: a race team's files on a simulated machine.
import file_details
import io
import unix { Metadata }
import server/scenarios { main_host, run_command, write_file }

pub const car = "wing = 1\nkg = 50\n"
pub const header = "base base\nlink track\nwrites laps\nwrites track/cache\n"

pub const tires = """
  option tires=soft
  replace tires = soft
  option tires=hard

  """

pub const fuel = """
  option fuel=light
  option fuel=heavy
  set car: kg = 90

  """

pub fn write_inputs() {
  write_file("base/car", car)
  write_file("base/laps", "")
  write_file("base/tires", "hard")
  write_file("base/track/cache", "")
  write_file("base/track/mesh", "mesh")
  write_file("soft", "soft")
}

pub fn write_plan(options: Str) { write_file("plan", header + options) }

// Runs the program with these options in the plan, and returns the lines that it prints.
pub fn sync_to(options: Str) -> List<Text> {
  write_plan(options)
  result = run_command("plan tree")
  expect result.stderr == "" and result.exit_code == 0
  result.stdout.lines().map(line => copy line)
}

// Runs `f` on the machine, as another program would.
pub fn on_machine<R: Owned>(f: fn() -> R fails io.Error) -> R {
  main_host().run_function(() => f() catch e { panic("{e}") })
}

pub fn metadata(path: Path) -> Metadata {
  on_machine(() => file_details.metadata(path, follow: false)) else panic("it's missing")
}

pub fn exists(path: Path) -> Bool { on_machine(() => io.exists(path)) }
