// What one pause did to the system.

// A length of time in whole milliseconds. Zero stands for a trial with no pause.
pub type Millis = Size

pub type Kind =
  | exits
  | spins
  | reopens         // It made a connection again, or opened a listener again.
  | accepts         // It took a new connection for one that it had.
  | drops           // It ended up without a socket that it had.
  | keeps_extra     // It ended up with a socket more.
  | replaces(Text)  // It started another copy of this member.
  | starts(Text)    // It started this program.
  | runs_briefly    // It started a process that was gone too soon to tell what it was.
  | is_resumed      // Someone else ended its pause.

pub data Reaction { who: Text, kind: Kind }
pub data Sighting { reaction: Reaction, is_lasting: Bool }

pub data Trial {
  number: Size,
  launch: Size,
  planned: Millis,
  length: Millis,  // This is what was measured, and is the only length that's reported.
  sightings: List<Sighting>,
}

pub fn Trial.did_lasting_harm(self) -> Bool { @sightings.any(sighting => sighting.is_lasting) }
