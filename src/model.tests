// Plays a strategist who keeps changing the options, and checks the tree against the spec's words.
import server/scenarios { CommandResult, run_command, write_file }
import ./machine { metadata, names_in_tree, on_machine, own_files, sync_to, text_of, with_inputs }

type Name = a | b | c
type Small = Int where 1 <= it <= 3
type Weight = Int where 0 <= it <= 3  // The simulator crashes with 0.

// `sim a`, or `sim {{load}}`, which is the same command for load=a.
type RunLine = fixed(Name) | by_load

type Action =
  | define(Name, kg: Weight)
  | drop(Name)
  | rename(Name, to: Name)
  | toggle_weather
  | toggle_ban
  | toggle_writes
  | resurface(Small)
  | simulate_in(Size)
  | edit_and_simulate_in(Size)
  | set_command(RunLine?)
  | run_with(RunLine)

type Actions = List<Action> where it.size <= 10

// The user's own files in the tree.
const notes: List<Text> = ["notes", "load=z/notes", "retired/notes", "retired/1/notes"]

// A folder that --run has started the command in.
data Start { inputs: Text, command: Name }

data Model {
  loads: Map<Name, Int> = Map.of_pairs([(:a, 1), (:b, 2)]),
  has_weather: Bool = false,
  bans_a_in_rain: Bool = false,
  writes_mesh: Bool = false,
  surface: Int = 1,
  sound_runs: List<Text> = [],  // the inputs of each run that wasn't edited by hand
  run_count: Int = 0,
  command: RunLine? = none,
  starts: List<Start> = [],
}

fn Model.options(self) -> Text {
  var text = ""
  if @command is some(:fixed(name)) { text.add("run sim {name}\n") }
  if @command is some(:by_load) { text.add(`run sim {{load}}` + "\n") }
  if @writes_mesh { text.add("writes track/mesh\n") }
  for name, kg in @loads { text.add("option load={name}\nset car: kg = {kg}\n") }
  if @has_weather {
    text.add("option sky=dry\noption sky=rain\nset car: wing = 2\n")
  }

  if @has_weather and @bans_a_in_rain and @loads.has(:a) { text.add("forbid load=a sky=rain\n") }
  text
}

// Returns each folder that should exist, with the inputs and the command that it should have.
fn Model.variants(self) -> List<(Text, Text, Name?)> {
  var variants = List<(Text, Text, Name?)>()
  for name, kg in @loads {
    command = @command.map(line => if line is :fixed(given) { given } else { name })
    dry = "wing = 1\nkg = {kg}\nsurface {@surface}"
    variants.push((if @has_weather { "load={name}/sky=dry" } else { "load={name}" }, dry, command))
    if @has_weather and not (@bans_a_in_rain and name == :a) {
      variants.push(("load={name}/sky=rain", dry.replace("wing = 1", "wing = 2"), command))
    }
  }

  variants
}

fn inputs_in(folder: Str) -> Text {
  (text_of("tree/{folder}/car") else "no car")
    + (text_of("tree/{folder}/track/mesh") else "no mesh")
}

// The simulator's result is a copy of the inputs that it saw.
fn Model.simulate_in(edit self, choice: Size, edits_first: Bool) {
  variants = @variants()
  folder = variants[choice % variants.size].0
  if text_of("tree/{folder}/result") is not none or was_started(folder) { return }

  if edits_first {
    write_file("tree/{folder}/car", "by hand")
  } else {
    @sound_runs.push(inputs_in(folder))
  }

  write_file("tree/{folder}/result", inputs_in(folder))
  write_file("tree/{folder}/laps", "58")
  @run_count += 1
}

fn was_started(folder: Str) -> Bool { text_of("tree/{folder}/variant.log") is not none }

fn crashes(inputs: Str) -> Bool { inputs.contains("kg = 0") }

// Counts the started folders that a variant with these inputs and this command could have.
fn Model.usable_starts(self, inputs: Str, command: Name?) -> Int {
  @starts.count(start => start.inputs == inputs and (command is none or command == start.command))
}

fn has_own_results(folder: Str) -> Bool { text_of("tree/{folder}/result") is not none }

// Returns each of the user's own results, live or retired, after the load that its path names.
fn own_results() -> List<(Text, Text)> {
  names = names_in_tree()
  by_hand = names.filter(name => name.ends_with("/result") and not name.ends_with("/out/result"))
  results = by_hand.map(name => {
    load = name.split('/').first_where(part => part.starts_with("load=")) else panic("it has one")
    (copy load, text_of("tree/{name}") else panic("it's there"))
  })

  results.sorted()
}

// The same for the user's own results, which go by their path's load if the command uses that.
fn Model.usable_by_hand(self, inputs: Str, command: Name?) -> Int {
  if @command is some(:by_load) and command is some(load) {
    own_results().count(result => result.0 == "load={load}" and result.1 == inputs)
  } else {
    @sound_runs.count(run => run == inputs)
  }
}

// Runs the program. If the command uses the load, none of the user's own results may get another.
fn Model.update(self, arguments: Str) -> CommandResult {
  if @command is not some(:by_load) { return run_command(arguments) }
  before = own_results()
  outcome = run_command(arguments)
  expect own_results() == before
  outcome
}

// The command has to run once for each variant that no results are left for.
fn Model.run_with(edit self, line: RunLine) {
  @command = line
  machine.write_plan(@options())
  outcome = @update("--run plan tree")

  var earlier = List<Start>(), needed = List<Start>()
  for (_, inputs, command) in @variants() {
    start = Start { inputs, command: command else panic("there's a run line") }
    finished = if crashes(inputs) { 0 } else { @usable_starts(inputs, command) }
    by_hand = @usable_by_hand(inputs, command)
    if earlier.count(twin => twin == start) >= finished + by_hand { needed.push(start) }
    earlier.push(start)
  }

  failed = needed.count(start => crashes(start.inputs))
  expect outcome.stderr == "" and outcome.exit_code == if failed > 0 { 4 } else { 0 }
  expect outcome.stdout.count("failed ") == failed
  expect outcome.stdout.count("done ") == needed.size - failed
  @starts += needed
  @run_count += needed.size - failed
}

fn Model.act(edit self, action: Action) {
  match action {
    :define(name, kg) => @loads[name] = kg
    :drop(name) => if @loads.size > 1 { _ = @loads.swap_remove(name) }
    :rename(name, to) => if @loads.swap_remove(name) is some(kg) { @loads[to] = kg }
    :toggle_weather => @has_weather = not @has_weather
    :toggle_ban => @bans_a_in_rain = not @bans_a_in_rain
    :toggle_writes => @writes_mesh = not @writes_mesh
    :resurface(surface) => @surface = surface
    :simulate_in(choice) => @simulate_in(choice, edits_first: false)
    :edit_and_simulate_in(choice) => @simulate_in(choice, edits_first: true)
    :set_command(command) => @command = command
    :run_with(command) => @run_with(command)
  }
}

fn Model.sync_and_check(self) {
  write_file("base/track/mesh", "surface {@surface}")
  machine.write_plan(@options())
  mine = own_files(notes)
  outcome = @update("plan tree")
  expect outcome.stderr == "" and outcome.exit_code == 0
  expect own_files(notes) == mine

  names = names_in_tree()
  variants = @variants()

  live = names
    .filter_map(name => copy name.strip_suffix("/car"))
    .filter(f => not f.starts_with("retired/"))
  expect live.sorted() == variants.map(variant => copy variant.0).sorted()
  expect names.count(name => name.ends_with("/result")) == @run_count
  expect names.count(name => name.ends_with("/variant.log")) == @starts.size

  here: Path = "tree"
  for (folder, inputs, command) in variants {
    expect inputs_in(folder) == inputs
    for name in ["laps", "track/cache", "track/mesh"] {
      file = metadata(here.inside("{folder}/{name}") else panic("it's a plain path"))
      may_be_shared = name == "track/mesh" and not @writes_mesh
      expect file.links == 1 or (may_be_shared and file.mode == 0o444)
    }

    match text_of("tree/{folder}/result") {
      some(result) => expect result == inputs and text_of("tree/{folder}/laps") == "58"
      none if was_started(folder) => {
        expect text_of("tree/{folder}/laps") == "lap\n"
        if command is some(name) {
          expect text_of("tree/{folder}/variant.log") == "sim {name}\n"
        }

        state = if crashes(inputs) { "unfinished" } else { "finished" }
        expect outcome.stdout.contains(" {folder} ({state})\n")
      }
      none => expect text_of("tree/{folder}/laps") == ""
    }

    twins = variants.filter(other => other.1 == inputs and other.2 == command)
    by_hand = @usable_by_hand(inputs, command)
    kept_by_hand = twins.count(twin => has_own_results(twin.0))
    started = @usable_starts(inputs, command)
    expect kept_by_hand + twins.count(twin => was_started(twin.0))
      == min(twins.size, by_hand + started)

    // Only finished folders rank with the user's own results.
    if started == 0 or crashes(inputs) { expect kept_by_hand == min(twins.size, by_hand) }
  }
}

test "results are kept exactly where the inputs are the same" (command: RunLine?, actions: Actions)
    with scenarios {
  set_time_limit(120s)
  with_inputs(() => {
    var model = Model { command }
    _ = sync_to("option load=z\noption sky=dry")
    for name in notes { write_file("tree/{name}", "mine") }
    model.sync_and_check()
    model.simulate_in(0, edits_first: false)
    for action in actions {
      model.act(action)
      model.sync_and_check()
    }
  })
}
