// The command line: reads the arguments, and turns each outcome into messages and an exit code.
import cli
import io
import printf
import system
import ./plan
import ./recipes { Recipes }
import ./refusal { Refusal }
import ./sources
import ./sync

// Fills TREE with a folder for each combination of options that PLAN permits.
data Options { plan: cli.File, tree: cli.File }

Options is cli.Cli { plan as "PLAN", tree as "TREE" }

fn run(options: Options) {
  parsed = plan.parse(io.read_text(options.plan.path()))
  files = sources.load(parsed, options.plan.setting().parent_folder(), options.tree.path())
  lines = sync.run(Recipes(parsed, files), options.tree.path())
  for line in lines { Console.print(printf.replace_control_chars(line)) }
}

fn report(exit_code: u8, messages: [Text]) -> u8 {
  for message in messages { Log.line("variants: {system.unquoted_line(message)}") }
  exit_code
}

fn main() -> u8 {
  options = cli.read<Options>("variants") catch e { return cli.report(e) }
  run(options) catch failure {
    return match failure {
      Refusal(refusal) => report(1, refusal.reasons)
      io.Error(e) => report(3, [e.unquoted()])
    }
  }

  0
}
