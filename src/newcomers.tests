// Draws the processes that come and go below a logger, and checks which of them are blamed.
import ./process { Pid, Process }
import ./scenes { id, record, running }

table Stay | time: Duration {
  fleeting | 5ms
  brief    | 100ms
  settled  | 300ms
  long     | 1200ms
}

// One process of a job. It may be a wrapper script at first, and then become its program.
data Step { stay: Stay, as_wrapper: Stay? }

// Each step starts the next at once. If it ends first, the next is adopted.
type Steps = List<Step> where 1 <= it.size <= 3
data Job { steps: Steps, launcher_adopts: Bool }

const period = 3s
const launcher = 10
const logger = 11

fn Job.parent_of(self, index: Int, first_pid: Pid, age: Duration) -> Int {
  if index == 0 { return logger }
  if age < @steps[index - 1].stay.time { return first_pid + index - 1 }
  if @launcher_adopts { launcher } else { 1 }
}

// The job starts 110 ms into each period, which is between two of the quiet time's samples.
fn Job.scene(self, at: Duration) -> List<Process> {
  var all: List<Process> = [running(launcher, "launcher"), running(logger, "logger", launcher)]
  for run in 0..=at / period {
    (first_pid, age) = (100 * (run + 1), at - period * run - 110ms)
    if age < 0s { continue }
    for index, step in @steps {
      if age < step.stay.time {
        is_wrapper = step.as_wrapper is some(stay) and age < stay.time
        program = if is_wrapper { "sh step{index}.sh" } else { "step{index}" }
        all.push(running(first_pid + index, program, @parent_of(index, first_pid, age)))
      } else {
        reaper = @parent_of(index, first_pid, step.stay.time)
        if edit all.first_where(each => each.id.pid == reaper) is some(parent) {
          parent.child_faults += 1
        }
      }
    }
  }

  all
}

test "a job that a quiet time has shown isn't blamed, whatever part of it a trial sees" (job: Job) {
  baseline = quiet.learn(record(0s, 2s, at => job.scene(at)), [])

  // From the second trial on, the samples fall within a fleeting step.
  for start in [3s, 3112ms, 3252ms, 3492ms, 4152ms, 4352ms, 4452ms, 4812ms] {
    whole = record(start, start + 2s, at => job.scene(at))
    tail = record(start + 1s, start + 2s, at => job.scene(at))
    expect judge(baseline, id(launcher), whole, tail) == []
  }
}

test "a new program is named, whichever step of a routine job starts it" (job: Job) {
  baseline = quiet.learn(record(0s, 2s, at => job.scene(at)), [])
  for index in 0..job.steps.size {
    for start in [3s, 3112ms] {
      whole = record(start, start + 2s, at => job.scene_with_alarm(at, index))
      tail = record(start + 1s, start + 2s, at => job.scene_with_alarm(at, index))
      expect judge(baseline, id(launcher), whole, tail)
          .map(each => (each.reaction.kind, each.is_lasting))
        == [(Kind.starts("alarm"), true)]
    }
  }
}

// In the job's second run, one step also starts an alarm, which stays and runs a siren.
fn Job.scene_with_alarm(self, at: Duration, step: Int) -> List<Process> {
  age = at - period - 110ms
  if age < 0s { return @scene(at) }
  @scene(at) + [running(50, "alarm", @parent_of(step + 1, 200, age)), running(51, "siren", 50)]
}
