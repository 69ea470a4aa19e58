// Gives each unused folder its turn with the command, and prints how each one ended.
import printf
import ./digest
import ./plan { Plan }
import ./recipes { Variant }
import ./simulator { Outcome }

// Returns whether none of them failed. A file error in one folder doesn't stop the others, which
// may be hours in, so it's only passed on at the end.
pub fn run_all(command: Str, path: Path, variants: [Variant], plan: Plan) -> Bool {
  var digests = digest.Cache.long_lived()
  outcomes = variants.map(variant => {
    outcome = simulator.run(command, path, variant, plan, edit digests) catch e { Outcome.error(e) }
    Console.print(printf.replace_control_chars(describe(outcome, variant.folder)))
    outcome
  })

  for outcome in outcomes {
    if outcome is :error(e) { fail e }
  }

  outcomes.all(outcome => outcome is :done | :skipped)
}

fn describe(outcome: Outcome, folder: Str) -> Text {
  match outcome {
    :done => "done     {folder}"
    :skipped => "skip     {folder}"
    :exited(code) => "failed   {folder} (exit {code})"
    :killed(signal) => "failed   {folder} (signal {signal})"
    :changed(name) => "failed   {folder} ({name} was changed)"
    :error(e) => "failed   {folder} ({e.unquoted()})"
  }
}
