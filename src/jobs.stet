// Gives each unused folder its turn with the command, and prints how each one ended.
import exec
import io
import printf
import tasks
import ./digest
import ./recipes { Recipes, Variant }
import ./simulator { Outcome, Simulator }

pub type Count = Int where it >= 1

const turn_passed = tasks.Notify.new()

shared port Turns = Progress { is_turn_of, known_digests, pass, report }

// Keeps the starts, and the lines, in the plan's order.
type Progress {
  next_to_start: Int = 0,
  next_to_print: Int = 0,
  early_lines: Map<Int, Text> = Map(),
  digests: digest.Cache = digest.Cache.long_lived(),  // handed on, so a linked file is read once
}

fn Progress.is_turn_of(self, at: Int) -> Bool { at == @next_to_start }

fn Progress.known_digests(self) -> digest.Cache { @digests }

fn Progress.pass(edit self, take digests: digest.Cache) {
  @digests = digests
  @next_to_start += 1
  turn_passed.wake_all()
}

// Returns the lines that can now be printed.
fn Progress.report(edit self, at: Int, take line: Text) -> List<Text> {
  @early_lines[at] = line
  var ready = List<Text>()
  while @early_lines.swap_remove(@next_to_print) is some(next) {
    ready.push(next)
    @next_to_print += 1
  }

  ready
}

// Returns whether none of them failed. A file error in one folder doesn't stop the others, which
// may be hours in, so it's only passed on at the end.
pub fn run_all(tree_path: Path, variants: [Variant], recipes: Recipes, at_once: Count) -> Bool {
  claim never uses files except [Simulator.start, Simulator.wait]
  claim never uses exec.start except [Simulator.start]
  claim before Simulator.start(variant: started) { variants.has(started) }

  outcomes = with Turns = Progress {} {
    tasks.map_index(variants.size, max_tasks: at_once, at => {
      outcome = take_turn(at, tree_path, variants[at], recipes) catch e { Outcome.error(e) }
      for line in Turns.report(at, describe(outcome, variants[at].folder)) {
        Console.print(printf.replace_control_chars(line))
      }

      outcome
    })
  }

  for outcome in outcomes {
    if outcome is :error(e) { fail e }
  }

  outcomes.all(outcome => outcome is :done | :skipped)
}

fn take_turn(at: Int, tree_path: Path, variant: Variant, recipes: Recipes) -> Outcome {
  if not turn_passed.wait_until(() => Turns.is_turn_of(at)) { fail io.error(tree_path, :canceled) }
  var digests = Turns.known_digests()
  started = Simulator.start(tree_path, variant, recipes, edit digests) catch e {
    Turns.pass(digests)
    fail e
  }

  Turns.pass(digests)
  if started is some(running) { running.wait(recipes, edit digests) } else { :skipped }
}

fn describe(outcome: Outcome, folder: Str) -> Text {
  match outcome {
    :done => "done     {folder}"
    :skipped => "skip     {folder}"
    :exited(code) => "failed   {folder} (exit {code})"
    :killed(signal) => "failed   {folder} (signal {signal})"
    :left_running => "failed   {folder} (work was left running)"
    :changed(name) => "failed   {folder} ({name} was changed)"
    :error(e) => "failed   {folder} ({e.unquoted()})"
  }
}
