// The command line: reads the arguments, and turns each outcome into messages and an exit code.
import cli
import io
import system
import ./plan
import ./recipes { Recipes }
import ./refusal { Refusal }
import ./sources

// Lists the combinations that PLAN permits.
data Options { plan: cli.File, tree: cli.File }

Options is cli.Cli { plan as "PLAN", tree as "TREE" }

fn run(options: Options) {
  parsed = plan.parse(io.read_text(options.plan.path()))
  files = sources.load(parsed, options.plan.setting().parent_folder(), options.tree.path())
  for variant in Recipes(parsed, files).variants { Console.print(variant.folder) }
}

fn report(exit_code: u8, messages: [Text]) -> u8 {
  for message in messages { Log.line("variants: {system.unquoted_line(message)}") }
  exit_code
}

fn main() -> u8 {
  options = cli.read<Options>("variants") catch e { return cli.report(e) }
  run(options) catch failure {
    return match failure {
      Refusal(refusal) => report(1, refusal.reasons)
      io.Error(e) => report(3, [e.unquoted()])
    }
  }

  0
}
