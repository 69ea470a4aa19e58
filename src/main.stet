// The command line: reads the arguments, and turns each outcome into messages and an exit code.
import cli
import io
import printf
import system
import ./conflicts
import ./plan
import ./recipes { Recipes }
import ./refusal { Refusal }
import ./sources
import ./sync

// Fills TREE with a folder for each combination of options that PLAN permits.
data Options {
  dry_run: Bool,  // say what would be done, and change nothing
  plan: cli.File,
  tree: cli.File,
}

Options is cli.Cli { dry_run as "-n --dry-run", plan as "PLAN", tree as "TREE" }

fn run(options: Options) {
  // Only `sync.run` changes anything, and only once the options have been checked for conflicts.
  claim never uses files except [files.read, sync.preview, sync.run]
  claim before sync.run(_, _) { conflicts.check returned _ }
  claim if options.dry_run { sync.run never called }

  // A real run that succeeds has synced the tree with the plan that was read.
  claim if succeeds and not options.dry_run { sync.run returned _ }
  claim before sync.run(synced, _) {
    last plan.parse returned wanted
      and identical(synced.plan, plan.Plan { ..wanted, own_names: synced.sources.own_names })
  }

  tree = options.tree.path()
  parsed = plan.parse(io.read_text(options.plan.path()))
  plan_folder = options.plan.setting().parent_folder()
  files = sources.load(parsed, plan_folder, tree)
  files.check_plan_is_no_input(options.plan.path())
  recipes = Recipes(parsed, files)
  lines = if options.dry_run { sync.preview(recipes, tree) } else { sync.run(recipes, tree) }
  for line in lines { Console.print(printf.replace_control_chars(line)) }
}

fn report(exit_code: u8, messages: [Text]) -> u8 {
  for message in messages { Log.line("variants: {system.unquoted_line(message)}") }
  exit_code
}

fn main() -> u8 {
  options = cli.read<Options>("variants") catch e { return cli.report(e) }
  run(options) catch failure {
    return match failure {
      Refusal(refusal) => report(1, refusal.reasons)
      io.Error(e) => report(3, [e.unquoted()])
    }
  }

  0
}
