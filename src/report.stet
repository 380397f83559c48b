// Words the findings.
import printf
import unicode
import ./quiet { Baseline, Member }
import ./threshold { Threshold }
import ./trial { Harm, Kind, Reaction, Sighting, Trial }

// All the trials of one member, beginning with the one that had no pause.
pub data Series {
  paused: Text,
  trials: List<Trial>,
  unfinished: Text?,  // This says why the search stopped early.
}

const command_width = 60

fn verb(kind: Kind) -> Text {
  match kind {
    :exits => "exits"
    :spins => "spins"
    :reopens => "reopens a connection"
    :accepts => "accepts a new connection"
    :drops => "loses a connection"
    :keeps_extra => "keeps an extra connection"
    :replaces(name) => "starts a replacement for {name}"
    :starts(program) => "starts {program}"
    :runs_briefly => "runs a short-lived process"
    :is_resumed => "is resumed by another process"
  }
}

fn describe(reaction: Reaction) -> Text { "{reaction.who} {verb(reaction.kind)}" }

fn lasting_mark(is_lasting: Bool) -> Str {
  if is_lasting { " (lasting)" } else { "" }
}

pub fn describe_all(sightings: [Sighting]) -> Text {
  if sightings.is_empty() { return "no reaction" }
  sightings.map(each => describe(each.reaction) + lasting_mark(each.is_lasting)).join(", ")
}

fn length_of(trial: Trial) -> Text {
  if trial.length == 0 { "no pause" } else { "{trial.length} ms" }
}

pub fn progress(paused: Str, trial: Trial) -> Text {
  "trial {trial.number}, launch {trial.launch}: {paused} paused for {length_of(trial)}: {describe_all(trial.sightings)}"
}

fn routine_of(member: Member) -> Text {
  var habits = List<Text>()
  if not member.routine.is_empty() { habits.push("opens sockets") }
  if member.runs_helpers { habits.push("runs helpers") }
  if habits.is_empty() { "-" } else { habits.join(", ") }
}

pub fn quiet_table(baseline: Baseline) -> Text {
  var rows: List<List<Text>> = [["MEMBER", "PEAK CPU", "SOCKETS", "ROUTINE", "COMMAND"]]
  for member in baseline.members {
    command = member.command.join(" ").words().list().join(" ")  // A script may have many lines.
    rows.push([
      member.name,
      "{member.busiest}%",
      if member.hides_sockets { "hidden" } else { "{member.steady.size}" },
      routine_of(member),
      if command.size > command_width {
        "...{command.last_bytes(command_width - 3)}"
      } else {
        command
      },
    ])
  }

  unicode.format_table(rows, [:left, :right, :right])
}

pub fn tolerance_table(all: [Series]) -> Text {
  var rows: List<List<Text>> = [
    ["PAUSED", "REACTION", "TOLERATED", "HARMFUL", "AFTERWARD", "CONTRADICTED"],
  ]
  var notes = List<Text>()
  for series in all {
    harms = threshold.harms(series.trials)
    if harms.is_empty() and series.trials.max_by(each => each.length) is some(longest) {
      rows.push([series.paused, "none seen", length_of(longest), "-", "-", "-"])
    }

    for harm in harms {
      range = threshold.find(series.trials, harm) else panic("the trial with no pause did no harm")
      rows.push([
        series.paused,
        describe(harm.reaction),
        length_of(range.tolerated),
        length_of(range.harmful),
        if harm.must_last { "LASTING" } else { "passes" },
        if range.contradictions.is_empty() {
          "no"
        } else {
          "by {range.contradictions.size.with_noun("trial", "trials")}"
        },
      ])
      if not range.contradictions.is_empty() { notes += contradiction_lines(series, harm, range) }
    }

    if series.unfinished is some(why) {
      notes += ["", "The search for {series.paused} is unfinished: {why}."]
    }
  }

  unicode.format_table(rows, [:left, :left, :right, :right])
    + notes.map(line => "{printf.replace_control_chars(line)}\n").join("")
}

// Shows the contradictory trials beside the harmful ones that they contradict.
fn contradiction_lines(series: Series, harm: Harm, range: Threshold) -> List<Text> {
  disputed = series.trials.filter(each => {
    each.verdict(harm) is :harmful
      and range.contradictions.any(other => other.length >= each.length)
  })

  [
    "",
    "Trials of {series.paused} disagree on whether {describe(harm.reaction)}{lasting_mark(harm.must_last)}:",
    "  yes after {listed(disputed)}",
    "  no after {listed(range.contradictions)}",
  ]
}

fn listed(trials: [Trial]) -> Text {
  trials
    .sorted_by(each => each.length)
    .map(each => "{length_of(each)} (trial {each.number})")
    .join(", ")
}
