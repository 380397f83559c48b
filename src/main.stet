import cli
import exec
import io
import net
import sockets
import system
import tasks
import ./bench { Bench, Halt }
import ./linux { Linux }
import ./output { Listener, Logbook, Output }
import ./recording { cpu_window }
import ./report
import ./rig { Setup }
import ./round { Check }
import ./search { Plan, Repeats }
import ./survey { Findings, Request }

type Time = Duration where it >= 0s, "can't be negative"

type Step = Duration
  where it >= 1ms and it.micros() % 1000 == 0, "has to be whole milliseconds, from 1ms"

// Each half of the recovery has to be long enough to measure CPU use in.
type Watching = Duration where it >= cpu_window * 2, "has to be at least 400ms"

// A path, or the name of one copy, would match nothing, and the program would be paused after all.
type Program = Text where not it.has('/'), "has to be a program's name, with no slash"

type Timeout = Duration where it > 0s, "has to be above zero"

type Alarm = Text
  where not (it.is_empty() or it.has('\n') or it.has('\r')), "has to be some text on one line"

type Expected = Text where not it.is_empty(), "can't be empty"

type CheckOption = Text
  where parse_check(it) is not none,
    "has to be NAME=COMMAND, with a NAME of letters, digits, - and _"

fn parse_check(text: Str) -> Check? {
  (name, some(command)) = text.cut('=') else return none
  is_name = name.bytes.all(each => each.is_letter() or each.is_digit() or each is '-' | '_')
  if name.is_empty() or not is_name or command.is_empty() { return none }
  Check { name, command }
}

fn checks_of(options: [CheckOption]) -> List<Check> {
  options.filter_map(each => parse_check(each))
}

fn are_named_apart(checks: [Check]) -> Bool {
  Set.of(checks.map(each => each.name)).size == checks.size
}

// Launches COMMAND, freezes one of its processes at a time for growing intervals, and prints the
// pause at which each reaction begins.
data Options {
  pause: List<Text>,            // pause only this member
  ignore: List<Program>,        // neither pause nor watch this program
  list: Bool,                   // show the members and their quiet behavior, and pause nobody
  shortest: Step = 10ms,        // the first pause
  longest: Step = 5s,           // the longest pause
  precision: Step = 20ms,       // narrow each range to this width
  repeats: Repeats = 2,         // try each end of a range this many times
  settle: Time = 1s,            // how long the system takes to start
  learn: Watching = 2s,         // how long to learn after each launch
  recovery: Watching = 2s,      // how long to watch after a pause
  check: List<CheckOption>,     // a line for sh that has to pass after each trial
  check_timeout: Timeout = 2s,  // how long a check may take
  alarm: List<Alarm>,           // text in the system's output that means harm
  expected: List<Expected>,     // a reaction that's by design, as the table words it
  log: cli.File?,               // add the system's output to this file
  quiet: Bool,                  // don't print each trial on standard error
  program: cli.Setting,
  arguments: cli.Rest,
}
  where shortest <= longest, "--shortest is above --longest",
    are_named_apart(checks_of(check)), "two checks have the same NAME"

Options is cli.Cli {
  pause as "-p --pause MEMBER",
  ignore as "--ignore PROGRAM",
  check as "--check NAME=COMMAND",
  alarm as "--alarm TEXT",
  expected as "--expect REACTION",
  quiet as "-q --quiet",
  program as "COMMAND",
  arguments as "ARGUMENT"
}

fn Options.request(self) -> Request {
  Request {
    setup: Setup {
      settle: @settle,
      learn: @learn,
      recovery: @recovery,
      ignored: @ignore,
      checks: checks_of(@check),
      check_timeout: @check_timeout,
    },
    plan: Plan {
      shortest: @shortest.ms(),
      longest: @longest.ms(),
      precision: @precision.ms(),
      repeats: @repeats,
      expected: @expected,
    },
    chosen: @pause,
    only_lists: @list,
  }
}

fn tell(message: Str) { Log.line("stallprobe: {system.unquoted_line(message)}") }

// Returns what stopped the survey, if anything did.
fn run(options: Options, log: net.ConnId?, edit findings: Findings) -> Halt? {
  command = exec.any_program(options.program.setting(), options.arguments.texts())
  real = Linux(command, log) catch halt { return halt }
  with Bench = take real {
    survey.run(options.request(), edit findings, message => {
      if not options.quiet { tell(message) }
    }) catch halt {
      return halt
    }
  }

  none
}

fn run_and_listen(options: Options, edit findings: Findings) -> Halt? {
  var log: Logbook? = none
  if options.log is some(file) {
    log = output.open_log(file.path()) catch halt { return halt }
  }

  with Output = Listener(options.alarm, log?.outlet.id()) {
    (halt, is_logged) = tasks.all(
      () => {
        halt = run(options, log?.inlet.id(), edit findings)
        Output.close()
        halt
      },
      () => output.relay(log),
    )

    if is_logged {
      halt
    } else {
      halt else Halt.trouble("part of the log couldn't be written")
    }
  }
}

fn print(findings: Findings, expected: [Text]) {
  claim if succeeds and not findings.series.is_empty() {
    last report.tolerance_table(findings.series, expected) returned text
      and last io.write_stdout(written) returned _
      and written == "\nTolerances\n{text}".bytes
  }

  if findings.baseline is some(baseline) {
    io.write_stdout("Quiet behavior\n{report.quiet_table(baseline)}")
  }

  if not findings.series.is_empty() {
    io.write_stdout("\nTolerances\n{report.tolerance_table(findings.series, expected)}")
  }
}

fn main() -> u8 {
  options = cli.read<Options>("stallprobe") catch e { return cli.report(e) }
  var findings = Findings {}

  // Ctrl-Z is swallowed, since a suspended tool couldn't end a pause on time.
  (halt, signal) = sockets.receive_signals([:tstp], _ => {
    sockets.until_signal([:int, :term, :hup], 10s, () => run_and_listen(options, edit findings))
  })

  print(findings, options.expected) catch e {
    return io.report(3, "stallprobe: the report was lost: {e}")
  }

  if halt is some(why) { tell(survey.describe(why)) }
  if signal is some(received) { Signals.exit_with_signal(received) }
  if halt is none and findings.series.all(series => series.unfinished is none) { 0 } else { 1 }
}
