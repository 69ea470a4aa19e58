// The command line: reads the arguments, and turns each outcome into messages and an exit code.
import cli
import io
import printf
import system
import ./conflicts
import ./jobs
import ./plan_file
import ./recipes { Recipes }
import ./refusal { Refusal }
import ./sources
import ./sync

// Fills TREE with a folder for each combination of options that PLAN permits.
data Options {
  dry_run: Bool,      // say what would be done, and change nothing
  run: Bool,          // then run the plan's command in each unused folder
  jobs: jobs.Count?,  // run it in N folders at once, and not one by one
  plan: cli.File,
  tree: cli.File,
} where run or jobs is none, "--jobs needs --run"

Options is cli.Cli {
  dry_run as "-n --dry-run", jobs as "--jobs N", plan as "PLAN", tree as "TREE"
}

// Returns false if the command failed in any folder.
fn run(options: Options) -> Bool {
  // Only `sync.run` and then `jobs.run_all` change anything, and only once the options have been
  // checked for conflicts.
  claim never uses files except [files.read, sync.preview, sync.run, jobs.run_all]
  claim before sync.run(_, _, _) { conflicts.check returned _ }
  claim before jobs.run_all(variants: _) { options.run and sync.run(will_run: true) returned _ }
  claim if options.dry_run { sync.run never called and jobs.run_all never called }

  // Nothing is run but the plan's command, with each variant's own names put in.
  claim never uses programs except [jobs.run_all]
  claim before jobs.run_all(variants: started) {
    last plan_file.parse returned wanted
      and every variant in started { variant.command == wanted.command_of(variant.combination) }
  }

  // A real run that succeeds has synced the tree with the plan that was read.
  claim if succeeds and not options.dry_run { sync.run returned _ }
  claim before sync.run(synced, _, _) {
    last plan_file.parse returned wanted and identical(synced.plan, wanted)
  }

  tree_path = options.tree.path()
  parsed = plan_file.parse(io.read_text(options.plan.path()))
  if options.run and parsed.command is none {
    fail Refusal.because("the plan has no `run` line, which --run needs")
  }

  plan_folder = options.plan.setting().parent_folder()
  files = sources.load(parsed, plan_folder, tree_path)
  files.check_plan_is_no_input(options.plan.path())
  recipes = Recipes(parsed, files)
  update = if options.dry_run {
    sync.preview(recipes, tree_path, options.run)
  } else {
    sync.run(recipes, tree_path, options.run)
  }

  for line in update.lines { Console.print(printf.replace_control_chars(line)) }
  if options.run {
    if not options.dry_run {
      return jobs.run_all(tree_path, update.unused, recipes, options.jobs else 1)
    }

    for variant in update.unused { Console.print("start    {variant.folder}") }
  }

  true
}

fn report(exit_code: u8, messages: [Text]) -> u8 {
  for message in messages { Log.line("variants: {system.unquoted_line(message)}") }
  exit_code
}

fn main() -> u8 {
  options = cli.read<Options>("variants") catch e { return cli.report(e) }
  has_succeeded = run(options) catch failure {
    return match failure {
      Refusal(refusal) => report(1, refusal.reasons)
      io.Error(e) => report(3, [e.unquoted()])
    }
  }

  if has_succeeded { 0 } else { 4 }
}
