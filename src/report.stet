// Words the findings.
import printf
import unicode
import ./quiet { Baseline, Member }
import ./threshold { Threshold, is_safe }
import ./trial { Harm, Reaction, Sighting, Trial, describe }

// All the trials of one member, beginning with the one that had no pause.
pub data Series {
  paused: Text,
  trials: List<Trial>,
  unfinished: Text?,  // This says why the search stopped early.
}

const command_width = 60

fn lasting_mark(is_lasting: Bool) -> Str {
  if is_lasting { " (lasting)" } else { "" }
}

pub fn describe_all(sightings: [Sighting]) -> Text {
  if sightings.is_empty() { return "no reaction" }
  sightings.map(each => describe(each.reaction) + lasting_mark(each.is_lasting)).join(", ")
}

fn length_of(trial: Trial) -> Text {
  if trial.length == 0 { "no pause" } else { "{trial.length} ms" }
}

pub fn progress(paused: Str, trial: Trial) -> Text {
  "trial {trial.number}, launch {trial.launch}: {paused} paused for {length_of(trial)}: {describe_all(trial.sightings)}"
}

fn routine_of(member: Member) -> Text {
  var habits = List<Text>()
  if not member.passing_sockets.is_empty() { habits.push("opens sockets") }
  if member.runs_helpers { habits.push("runs helpers") }
  if member.restarts { habits.push("restarts") }
  if member.stops { habits.push("stops") }
  if habits.is_empty() { "-" } else { habits.join(", ") }
}

pub fn quiet_table(baseline: Baseline) -> Text {
  var rows: List<List<Text>> = [["MEMBER", "PEAK CPU", "SOCKETS", "ROUTINE", "COMMAND"]]
  for member in baseline.members {
    command = member.command.join(" ").words().list().join(" ")  // A script may have many lines.
    rows.push([
      member.name,
      "{member.busiest}%",
      if member.hides_sockets { "hidden" } else { "{member.steady.size}" },
      routine_of(member),
      if command.size > command_width {
        "...{command.last_bytes(command_width - 3)}"
      } else {
        command
      },
    ])
  }

  unicode.format_table(rows, [:left, :right, :right])
}

pub fn tolerance_table(all: [Series], expected: [Text] = []) -> Text {
  // The text is a heading, the rows of every series, what was expected, and then all their notes.
  claim before unicode.format_table(rows, _) {
    rows.size > 0 and rows[1..] == all.flat_map(series => rows_of(series, expected))
  }

  claim last unicode.format_table returned laid_out
    and result
      == laid_out
        + printable(expected_lines(all, expected))
        + printable(all.flat_map(series => notes_of(series, expected)))

  heading: List<List<Text>> = [
    ["PAUSED", "REACTION", "TOLERATED", "HARMFUL", "AFTERWARD", "CONTRADICTED"],
  ]
  rows = heading + all.flat_map(series => rows_of(series, expected))
  unicode.format_table(rows, [:left, :left, :right, :right])
    + printable(expected_lines(all, expected))
    + printable(all.flat_map(series => notes_of(series, expected)))
}

fn printable(lines: [Text]) -> Text {
  lines.map(line => "{printf.replace_control_chars(line)}\n").join("")
}

spec fn shows_length(cell: Str, trial: Trial) -> Bool {
  if trial.length == 0 { cell == "no pause" } else { cell == "{trial.length} ms" }
}

spec fn shows_range(row: [Text], paused: Str, harm: Harm, range: Threshold) -> Bool {
  row.size == 6
    and row[0] == paused
    and row[1] == describe(harm.reaction)
    and shows_length(row[2], range.tolerated)
    and shows_length(row[3], range.harmful)
    and (row[4] == "LASTING") == harm.must_last
    and (row[5] == "no") == range.contradictions.is_empty()
}

fn rows_of(series: Series, expected: [Text]) -> List<List<Text>> {
  // Each surprise has a row, with the range that `threshold.find` gives, and there's no other.
  claim threshold.surprises(series.trials, expected).is_empty()
    or result.size == threshold.surprises(series.trials, expected).size
  claim every at, harm in threshold.surprises(series.trials, expected) {
    threshold.find(series.trials, harm) is some(range)
      and shows_range(result[at], series.paused, harm, range)
  }

  // "None seen" is only said of a member whose trials showed nothing, and "only expected" of one
  // whose trials showed something but no surprise.
  claim if threshold.surprises(series.trials, expected).is_empty() {
    every row in result {
      row.size == 6
        and row[0] == series.paused
        and row[1]
          == (if series.trials.all(each => each.sightings.is_empty()) {
            "none seen"
          } else {
            "only expected"
          })
        and series.trials.all(
          each => each.sightings.all(seen => expected.has(seen.reaction.label()))
        )
    }
  }

  // No row shows a pause that was cut short as tolerated.
  claim every row in result {
    row[2] == "no pause"
      or any each in series.trials { shows_length(row[2], each) and not each.was_cut_short() }
  }

  // A row with no range shows the longest pause that's below all that were, or that left damage.
  claim if threshold.surprises(series.trials, expected).is_empty() {
    every row in result {
      (row[2] == "no pause" and series.trials.all(each => not is_safe(series.trials, each.length)))
        or any shown in series.trials {
          shows_length(row[2], shown)
            and is_safe(series.trials, shown.length)
            and series.trials.all(
              each => each.length <= shown.length or not is_safe(series.trials, each.length)
            )
        }
    }
  }

  harms = threshold.surprises(series.trials, expected)
  if harms.is_empty() and not series.trials.is_empty() {
    is_calm = series.trials.all(each => each.sightings.is_empty())
    summary = if is_calm { "none seen" } else { "only expected" }
    tolerated = threshold.longest_safe(series.trials).map(each => length_of(each)) else "no pause"
    return [[series.paused, summary, tolerated, "-", "-", "-"]]
  }

  harms.map(harm => range_row(series.paused, harm, range_of(series, harm)))
}

fn range_of(series: Series, harm: Harm) -> Threshold {
  threshold.find(series.trials, harm) else panic("the trial with no pause did no harm")
}

fn range_row(paused: Str, harm: Harm, range: Threshold) -> List<Text> {
  claim shows_range(result, paused, harm, range)

  [
    paused,
    describe(harm.reaction),
    length_of(range.tolerated),
    length_of(range.harmful),
    if harm.must_last { "LASTING" } else { "passes" },
    if range.contradictions.is_empty() {
      "no"
    } else {
      "by {range.contradictions.size.with_noun("trial", "trials")}"
    },
  ]
}

spec fn has_shown(series: Series, text: Str) -> Bool {
  any each in series.trials {
    any seen in each.sightings { seen.reaction.label() == text }
  }
}

// Accounts for each expected text, under every member whose trials showed it, or as never seen.
fn expected_lines(all: [Series], expected: [Text]) -> List<Text> {
  // An expected reaction that a trial showed is always mentioned, under the member that was paused.
  claim every series in all {
    every text in expected {
      if has_shown(series, text) { result.has(tally(series, text)) }
    }
  }

  // So is a text that no trial showed.
  claim every text in expected {
    (any series in all { has_shown(series, text) })
      or result.has("Expected, but never seen: {text}.")
  }

  // Nothing else is said, and nothing at all if nothing is expected.
  claim if expected.is_empty() { result.is_empty() }
  claim every line in result {
    line == "" or any text in expected {
      if any series in all { has_shown(series, text) } {
        any series in all { has_shown(series, text) and line == tally(series, text) }
      } else {
        line == "Expected, but never seen: {text}."
      }
    }
  }

  if expected.is_empty() { return [] }
  texts = Set.of(expected).keys()
  prove every text in texts { expected.has(text) }
  var lines: List<Text> = [""]
  for done, series in all {
    invariant every earlier in all[..done] {
      every text in texts {
        if has_shown(earlier, text) { lines.has(tally(earlier, text)) }
      }
    }

    invariant every line in lines {
      line == "" or any earlier in all {
        any text in texts { has_shown(earlier, text) and line == tally(earlier, text) }
      }
    }

    lines += tallies(series, texts)
  }

  lines + absences(all, texts)
}

fn labels_of(series: Series) -> List<Text> {
  claim every text: Text { result.has(text) == has_shown(series, text) }

  series.trials.flat_map(each => each.sightings.map(seen => seen.reaction.label()))
}

fn absences(all: [Series], texts: [Text]) -> List<Text> {
  claim every text in texts {
    (any series in all { has_shown(series, text) })
      or result.has("Expected, but never seen: {text}.")
  }

  claim every line in result {
    any text in texts {
      line == "Expected, but never seen: {text}."
        and not any series in all { has_shown(series, text) }
    }
  }

  shown = Set.of(all.flat_map(series => labels_of(series)))
  texts.filter(text => not shown.has(text)).map(text => "Expected, but never seen: {text}.")
}

fn tallies(series: Series, texts: [Text]) -> List<Text> {
  claim every text in texts {
    if has_shown(series, text) { result.has(tally(series, text)) }
  }

  claim every line in result {
    any text in texts { has_shown(series, text) and line == tally(series, text) }
  }

  shown = Set.of(labels_of(series))
  texts.filter(text => shown.has(text)).map(text => tally(series, text))
}

fn tally(series: Series, text: Str) -> Text {
  showed = series.trials.count(each => each.sightings.any(seen => seen.reaction.label() == text))
  lasted = series.trials.count(each => {
    each.sightings.any(seen => seen.is_lasting and seen.reaction.label() == text)
  })

  ending = if lasted == 0 { "" } else { " ({lasted} lasting)" }
  "Expected: {text}, in {showed.with_noun("trial", "trials")} of {series.paused}{ending}."
}

fn notes_of(series: Series, expected: [Text]) -> List<Text> {
  // The trials that contradict a range are listed below the table.
  claim every harm in threshold.surprises(series.trials, expected) {
    if threshold.find(series.trials, harm) is some(range) and not range.contradictions.is_empty() {
      result.has("  no after {listed(range.contradictions)}")
    }
  }

  var notes = List<Text>()
  for harm in threshold.surprises(series.trials, expected) {
    range = range_of(series, harm)
    if not range.contradictions.is_empty() { notes += contradiction_lines(series, harm, range) }
  }

  for each in series.trials {
    if each.unblamed.is_empty() { continue }
    damage = each.unblamed.join(", ")
    notes += [
      "",
      "In the checks after trial {each.number} of {series.paused} ({length_of(each)}), {damage}.",
      "That isn't blamed on the pause. If no check did it, try a longer --recovery.",
    ]
  }

  if series.unfinished is some(why) {
    notes += ["", "The search for {series.paused} is unfinished: {why}."]
  }

  notes
}

// Shows the contradictory trials beside the harmful ones that they contradict.
fn contradiction_lines(series: Series, harm: Harm, range: Threshold) -> List<Text> {
  disputed = series.trials.filter(each => {
    each.verdict(harm) is :harmful
      and range.contradictions.any(other => other.length >= each.length)
  })

  [
    "",
    "Trials of {series.paused} disagree on whether {describe(harm.reaction)}{lasting_mark(harm.must_last)}:",
    "  yes after {listed(disputed)}",
    "  no after {listed(range.contradictions)}",
  ]
}

fn listed(trials: [Trial]) -> Text { mentions(trials).join(", ") }

fn mentions(trials: [Trial]) -> List<Text> {
  claim result.size == trials.size
  claim every each in trials { result.has("{length_of(each)} (trial {each.number})") }

  trials.sorted_by(each => each.length).map(each => "{length_of(each)} (trial {each.number})")
}
