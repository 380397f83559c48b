import cli
import exec
import tasks
import ./bench { Bench }
import ./linux { Linux }
import ./process

// Launches a system, and lists its processes.
data Options { program: cli.Setting, arguments: cli.Rest }

Options is cli.Cli { program as "COMMAND", arguments as "ARGUMENT" }

fn main() -> u8 {
  options = cli.read<Options>("stallprobe") catch e { return cli.report(e) }
  command = exec.any_program(options.program.setting(), options.arguments.texts())
  with Bench = Linux(command, none) {
    bench.launch()
    _ = tasks.sleep(1s)
    for each in bench.sample() { Console.print(process.program_name(each.command)) }
    bench.shut_down()
  }

  0
}
