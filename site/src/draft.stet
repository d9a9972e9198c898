// A circle's goal and unfinished chant, as they're stored. The game works with just a Draft, but
// it's stored in two parts, because a browser has no lock on its storage. A tab that wrote the
// draft on each beat could undo another's edit, so an edit writes the Draft, and a beat the Count.
import json { Json }

// As it's stored, `heard` is the number of beats that had been counted at the last edit. That's
// still needed, since new words have no Count until their next beat, and nor has an older save.
pub data Draft { words: List<Text>, goal: Text, heard: Size }

// How far these words have been counted by now.
pub data Count { words: List<Text>, heard: Size }

Draft is Json { goal as "wanted" }
Count is Json

// Puts the two parts back together. A count of other words is out of date.
pub fn Draft.with_count(self, count: Count) -> Draft {
  if count.words == @words { Draft { ..self, heard: count.heard } } else { self }
}
