// The two bytes that the summary has for each zone, besides its bound.
//
// A slab needs a mark, and an ordinary zone needs the size of its record. No zone needs both, and
// the local budget has no room for both, or even for a variant's tag. So they share a note, and the
// zone's kind says which it is. Slabs read and write the marks, and visits the record sizes.

must only panic explicitly

import ./layout { Units }
import ./page { RecordSize }

pub type Note { number: u16 }

pub fn Note.of_mark(mark: Units) -> Note { Note { number: u16(mark) } }
pub fn Note.of_record_size(size: RecordSize) -> Note { Note { number: u16(size) } }

pub fn Note.mark(self) -> Int { @number }
pub fn Note.record_size(self) -> Int { @number }
