// Runs a whole survey on whichever fake is the Bench, and keeps what came of it.
import sim
import ./bench { Halt }
import ./report
import ./survey { Findings, Request }
import ./trial { Trial }

pub data Outcome {
  findings: Findings,
  halt: Halt?,
  messages: List<Text>,  // These would go to standard error.
  expected: List<Text>,
}

pub fn surveyed(request: Request) -> Outcome {
  sim.set_max_delay(0ms)
  var findings = Findings {}, messages = List<Text>(), halt: Halt? = none
  survey.run(request, edit findings, message => messages.push(message)) catch e { halt = e }
  Outcome { findings, halt, messages, expected: request.plan.expected }
}

// Returns the trials that paused the first member.
pub fn Outcome.trials(self) -> List<Trial> { copy @findings.series[0].trials[1..] }

pub fn Outcome.text(self) -> Text { report.tolerance_table(@findings.series, @expected) }
