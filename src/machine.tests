// What the end-to-end tests share: a race team's files on a simulated machine.
import file_details
import io
import sim
import system
import unix { Metadata }
import server/scenarios { CommandResult, main_host, run_command, write_file }
import ./fake_shell
import ./main
import ./plan_file
import ./recipes { Recipes }
import ./record { Record, Run }
import ./sources

pub const car = "wing = 1\nkg = 50\n"
pub const header = "base base\nlink track\nwrites laps\nwrites track/cache\n"

pub const tires = """
  option tires=soft
  replace tires = soft
  option tires=hard

  """

pub const fuel = """
  option fuel=light
  option fuel=heavy
  set car: kg = 90

  """

// Returns a command and options, from words such as "a=40" for the option f=a with that weight.
pub fn loads(words: Str, command: Str = "sh sim") -> Text {
  "run {command}\n"
    + words.words().map(word => "option f={word.replace("=", "\nset car: kg = ")}\n").join("")
}

pub fn with_inputs(scene: fn()) {
  scenarios.run(main.main, autostart: false, other_programs: _ => fake_shell.main(), () => {
    write_inputs()
    scene()
  })
}

pub fn refused(message: Str) -> CommandResult {
  CommandResult { exit_code: 1, stderr: "variants: {message}\n" }
}

fn write_inputs() {
  write_file("base/car", car)
  write_file("base/laps", "")
  write_file("base/tires", "hard")
  write_file("base/track/cache", "")
  write_file("base/track/mesh", "mesh")
  write_file("soft", "soft")
}

pub fn write_plan(options: Str) { write_file("plan", header + options) }

// Runs the program with these options in the plan, and returns the lines that it prints.
pub fn sync_to(options: Str, flags: Str = "") -> List<Text> {
  write_plan(options)
  result = run_command("{flags} plan tree")
  expect result.stderr == "" and result.exit_code == 0
  result.stdout.lines().map(line => copy line)
}

// Runs the program, and pauses it at a file operation for `interruption`, whose result is none if
// the run had ended by then. The test is repeated for every operation up to `last_operation`.
pub fn run_with_pause<R: Owned>(
  arguments: Str,
  interruption: concurrent fn() -> R,
  last_operation: Int = 400,
) -> (CommandResult, R?) {
  operation = each(1..=last_operation)
  (run, result) =
    sim.pause_at_file_operation(operation, 1m, () => run_command(arguments), _ => interruption())
  if operation == last_operation { expect result is none }  // So no moment was left out.
  (run, result)
}

// Reads the inputs as a run with these options would. It has to be called on the machine.
pub fn recipes_for(options: Str) -> Recipes {
  {
    plan = plan_file.parse(header + options)
    Recipes(plan, sources.load(plan, ".", "tree"))
  } catch _ {
    panic("the plan is valid")
  }
}

// Runs `f` on the machine, as another program would.
pub fn on_machine<R: Owned>(f: fn() -> R fails io.Error) -> R {
  main_host().run_function(() => f() catch e { panic("{e}") })
}

pub fn metadata(path: Path) -> Metadata {
  on_machine(() => file_details.metadata(path, follow: false)) else panic("it's missing")
}

// Makes a symbolic link at `at`, and any folders above it.
pub fn symlink(target: Str, at: Str) {
  on_machine(() => {
    if at.cut_last('/') is (folder, some(_)) { io.make_folders(system.any_path(folder)) }
    file_details.make_symlink(system.any_path(target), system.any_path(at))
  })
}

pub fn exists(path: Path) -> Bool { on_machine(() => io.exists(path)) }

// Returns the path of every file and folder in the tree, from its top.
pub fn names_in_tree() -> List<Text> {
  on_machine(() => io.walk("tree", enter: _ => true).map(entry => copy entry.name))
}

// Unlike the scene's `read_file`, this finds a file under each of its hard links.
pub fn text_of(name: Str) -> Text? {
  here: Path = "."
  path = here.inside(name) else panic("it's a plain relative path")
  on_machine(() => if io.exists(path) { some(io.read_text(path)) } else { none })
}

// Runs a simulator under flock, as README.md asks, and returns whether it got to write a result.
pub fn simulate_in(path: Path) -> Bool { under_flock(path, folder => folder.save("time", "1:21")) }

// Returns false, and doesn't call `work`, if the folder is missing or locked.
pub fn under_flock(path: Path, work: fn(io.Folder) fails io.Error) -> Bool {
  on_machine(() => {
    if not io.exists(path) { return false }
    folder = io.Folder.open_to_edit(path)
    _lock = folder.lock(wait: 0s) catch io.Error { reason: :busy, .. } { return false }
    work(folder)
    true
  })
}

// Makes the folder's record say that this command was started there.
pub fn record_run(folder: io.Folder, command: Str, is_finished: Bool) {
  run = Run { command, is_finished }
  Record { ..record.load_again(folder), run }.save(folder, record.file_name)
}

// Describes all that a run has to leave alone: everything outside the tree, and these files in it.
pub fn own_files(in_tree: [Text]) -> List<Text> {
  here: Path = "."
  names =
    on_machine(() => io.walk(here, enter: below => below != "tree").map(entry => copy entry.name))
  (names.filter(name => name != "tree") + in_tree.map(name => "tree/{name}")).map(name => {
    found = metadata(here.inside(name) else panic("it's a plain relative path"))
    contents = if found.kind is :file { text_of(name) else "" } else { "" }
    "{name} {found.mode} {found.links} {found.modified.seconds}.{found.modified.subsecond_nanos} {contents}"
  })
}
