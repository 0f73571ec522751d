// A day, with the counts that have been tapped on the pad but not yet confirmed.
import json { Json }
import ./day { Day }
import ./entries { Closing, Kind, Tally, Trip }
import ./minutes { Minute }

// Each kind of trip has its own count, since walkers turn up while a cabin is being loaded.
pub data Shift { day: Day, unconfirmed: List<Tally> = [] }
pub Shift is Json

pub data StillOnThePad { kind: Kind }

pub fn Shift.draft(self, kind: Kind) -> Tally {
  @unconfirmed.first_where(tally => tally.kind == kind) else Tally { kind }
}

pub fn Shift.set_draft(edit self, tally: Tally) {
  @unconfirmed.retain(other => other.kind != tally.kind)
  if not tally.is_empty() { @unconfirmed.push(tally) }
}

// The count is cleared in the same step, so a second press records nothing.
pub fn Shift.confirm(edit self, kind: Kind, now: Minute) {
  tally = @draft(kind)
  if tally.is_empty() { return }
  @day.record(now, :trip(Trip { tally }))
  @set_draft(Tally { kind })
}

// People who are still on the pad aren't in the count, so closing would lose them unexplained.
pub fn Shift.close(edit self, closing: Closing, now: Minute) {
  claim if succeeds { @day.is_closed() and (old @unconfirmed).is_empty() }

  if @unconfirmed.first() is some(tally) { fail StillOnThePad { kind: tally.kind } }
  @day.record(now, :closing(closing))
}
