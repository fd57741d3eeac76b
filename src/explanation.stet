// An engineer's claim on part of a gap.
import ../share/directions { Direction }
import ../share/reasons { Reason }
import ./tally { Place }

pub type Amount = Int
  where 1 <= it <= 999_999_999_999_999, "Enter a whole number of events, from 1 up."

pub type Note = Text
  where not it.is_blank() and it.char_count() <= 2_000, "Say why, in up to 2,000 characters."

// What its author writes.
pub data Details { amount: Amount, reason: Reason, note: Note }

pub type Status = waiting | reopened | accepted | rejected | withdrawn

// Whether a lead has yet to decide.
pub fn Status.is_in_review(self) -> Bool { self is :waiting | :reopened }

// Whether its author can still reword or withdraw it.
pub fn Status.is_unsettled(self) -> Bool { self is :waiting | :reopened | :rejected }

// Who did something, and when.
pub data Stamp { user_id: Text, at: Moment }

pub data Explanation {
  place: Place,
  author_id: Text,
  details: Details,
  direction: Direction,  // the way that the gap pointed when this was written
  status: Status = :waiting,
  changed: Stamp,
  comment: Text = "",  // why it was rejected or reopened

  // This goes up at each change, so that a late decision can't undo a newer one.
  revision: Int = 1,
}

pub fn Explanation.moved_to(self, status: Status, stamp: Stamp, comment: Str = "") -> Explanation {
  Explanation { ..self, status, changed: stamp, comment, revision: @revision + 1 }
}

// How much of the gap at `place` this accounts for.
pub fn Explanation.accepted_at(self, place: Place) -> Int {
  // Ledger's claims add these up, so only this one would notice a mistake here.
  claim result == 0 or result == @details.amount
  claim (result > 0) == (@status is :accepted and @place == place)

  if @status is :accepted and @place == place { @details.amount } else { 0 }
}
