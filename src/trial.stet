// What one pause did to the system.
import printf

// A length of time in whole milliseconds. Zero stands for a trial with no pause.
pub type Millis = Size

pub type Kind =
  | exits
  | restarts(Text)  // It turned into this program, which may be the one that it was.
  | spins
  | is_stopped      // Something other than the pause stopped it.
  | reopens         // It made a connection again, or opened a listener again.
  | accepts         // It took a new connection for one that it had.
  | drops           // It ended up without a socket that it had.
  | keeps_extra     // It ended up with a socket more.
  | replaces(Text)  // It started another copy of this member.
  | starts(Text)    // It started this program.
  | runs_briefly    // It started a process that was gone too soon to tell what it was.
  | is_resumed      // Someone else ended its pause.
  | check_fails     // This one is a check's, and not a member's.
  | says(Text)      // And this is the output's, which had this alarm in it.

pub data Reaction { who: Text, kind: Kind }
pub data Sighting { reaction: Reaction, is_lasting: Bool }

pub fn sighting(who: Str, kind: Kind, is_lasting: Bool) -> Sighting {
  Sighting { reaction: Reaction { who, kind }, is_lasting }
}

pub data Trial {
  number: Size,
  launch: Size,
  planned: Millis,
  length: Millis,  // This is what was measured, and is the only length that's reported.
  sightings: List<Sighting>,
  unblamed: List<Text> = [],  // This damage came during its round, so a check may have done it.
}

pub fn Trial.did_lasting_harm(self) -> Bool { @sightings.any(sighting => sighting.is_lasting) }

pub fn Trial.was_cut_short(self) -> Bool {
  @sightings.any(sighting => sighting.reaction.kind is :is_resumed)
}

// The harm whose threshold is wanted. A reaction may pass after one pause and last after a longer
// one, so it can have two thresholds.
pub data Harm { reaction: Reaction, must_last: Bool }

pub type Verdict = harmful | tolerated | unknown

pub fn Trial.verdict(self, harm: Harm) -> Verdict {
  claim (result is :harmful) == any sighting in @sightings {
    sighting.reaction == harm.reaction and (sighting.is_lasting or not harm.must_last)
  }

  // A member that has died can't be said to have tolerated anything.
  claim if result is :tolerated and harm.reaction.kind is not :check_fails | :says(_) {
    every sighting in @sightings {
      not (sighting.reaction.who == harm.reaction.who and sighting.reaction.kind is :exits)
    }
  }

  // But no member's reaction hides a failed check or an alarm, whatever the member is called.
  claim if result is :unknown and harm.reaction.kind is :check_fails | :says(_) {
    any sighting in @sightings { sighting.reaction.kind is :is_resumed }
  }

  claim if @sightings.is_empty() { result is :tolerated }

  if @sightings.any(
    each => each.reaction == harm.reaction and (each.is_lasting or not harm.must_last)
  ) {
    return :harmful
  }

  if @sightings.any(each => each.reaction.hides(harm.reaction)) { :unknown } else { :tolerated }
}

// Whether this reaction may have taken the place of another, so that its absence shows nothing.
fn Reaction.hides(self, other: Reaction) -> Bool {
  @kind is :is_resumed or (@who == other.who and takes_place_of(@kind, other.kind))
}

table takes_place_of(seen: Kind, unseen: Kind) -> Bool {
  _                          | :check_fails or :says(_) => false
  :exits or :restarts(_)     | _                        => true
  :drops                     | :reopens or :accepts     => true
  :replaces(_) or :starts(_) | :runs_briefly            => true
  _                          | _                        => false
}

fn verb(kind: Kind) -> Text {
  match kind {
    :exits => "exits"
    :restarts(program) => "restarts as {program}"
    :spins => "spins"
    :is_stopped => "is stopped"
    :reopens => "reopens a connection"
    :accepts => "accepts a new connection"
    :drops => "loses a connection"
    :keeps_extra => "keeps an extra connection"
    :replaces(name) => "starts a replacement for {name}"
    :starts(program) => "starts {program}"
    :runs_briefly => "runs a short-lived process"
    :is_resumed => "is resumed by another process"
    :check_fails => "fails"
    :says(text) => "says \"{text}\""
  }
}

pub fn describe(reaction: Reaction) -> Text { "{reaction.who} {verb(reaction.kind)}" }

// Returns the text in the table's REACTION column, which is what `--expect` goes by. The table
// leaves out three invisible marks, and replaces any other character that's unsafe to print.
pub fn Reaction.label(self) -> Text {
  visible = describe(self).replace("\u{200E}", "").replace("\u{200F}", "").replace("\u{061C}", "")
  printf.replace_control_chars(visible)
}
