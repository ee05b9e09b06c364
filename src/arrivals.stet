// In which era each of a tally's days had its first call. That tells which of them a template had
// counted when a narrower one was added.
import time { DayNumber }
import ./days { Day, DaySet }
import ./habits { Cadence, has_habit, run_after }
import ./outlook { days_say }

// When a call arrived. A template's calls are in a new era each time that one is added which takes
// paths from it. The era's number is how many templates there are then, so a call came before such
// a template just if its era is at most that one's `position`.
pub type Era = Size
pub const first_era = 1

// The era of all that was saved before there were eras. Its calls are in old layers, and its
// templates have it as their position.
pub const old_era = 0

// How long before a tally's last day its days keep their eras. Earlier ones can't show a habit
// that's still awaited. Without a limit, a batch's tallies could grow too large to be saved.
pub const kept_days = 830

// No call is dated after tomorrow, so no warning depends on a day that has lost its era.
pub proof fn earlier_days_are_ignored(a: [Day], b: [Day], today: DayNumber) {
  require every day: Day {
    if day >= today + 1 - kept_days { a.has(day) == b.has(day) }
  }

  claim days_say(a, :is_in_use, today) == days_say(b, :is_in_use, today)

  prove every last: Day, cadence: Cadence {
    if today <= run_after(last, cadence) + cadence.grace {
      has_habit(a, last, cadence) == has_habit(b, last, cadence)
    }
  } by {
    habits.run_is_a_period_later(last, cadence)
    habits.habits_ignore_earlier(a, b, last, cadence, cadence.uses)
  }
}

// Its days are in the era `first`, which is the earliest, until the first of the `changes`. Those
// are in order. They aren't Frozen, since the store wouldn't pack a tally that had one.
pub data Arrivals { first: Era, changes: List<Change> = [] }

// A day, and the era of the days from then until the next change. It takes four bytes, since a
// tally may have one for each day.
type Change = u32
const era_limit = 8192

fn change_to(era: Era, day: Day) -> Change {
  require era < era_limit  // There are at most 5,000 templates.
  claim day_of(result) == day and era_of(result) == era

  u32((day - days.first_day) * era_limit + era)
}

fn day_of(change: Change) -> Size { days.first_day + Int(change) / era_limit }

fn era_of(change: Change) -> Era { Int(change) % era_limit }

pub spec fn Arrivals.era_on(self, day: Int) -> Era { era_after(@first, @changes, day) }

spec fn era_after(first: Era, changes: [Change], day: Int) -> Era {
  decreases changes.size

  last = changes.last() else return first
  if day_of(last) <= day {
    era_of(last)
  } else {
    era_after(first, changes[..changes.size - 1], day)
  }
}

// `eras` has the era of each of the days.
pub fn Arrivals.of(first: Era, used: [Day], eras: [Era]) -> Arrivals {
  proved require days.is_increasing(used) and eras.size == used.size
  claim result.first == first and every at, day in used { result.era_on(day) == eras[at] }

  var changes = List<Change>(), current = first
  for at, day in used {
    // The days so far have their eras, and the rest would be in the current one.
    invariant every i in 0..at { era_after(first, changes, used[i]) == eras[i] }
    invariant every i in at..used.size { era_after(first, changes, used[i]) == current }

    if eras[at] != current { changes.push(change_to(eras[at], day)) }
    current = eras[at]
  }

  Arrivals { first, changes }
}

fn Arrivals.eras_on(self, used: [Day]) -> List<Era> {
  proved require days.is_increasing(used)
  claim result.size == used.size and every at, day in used { result[at] == @era_on(day) }

  var eras = List.filled(used.size, @first), left = @changes[..]
  for at, day in reverse used {
    invariant every i in 0..at { @era_on(used[i]) == era_after(@first, left, used[i]) }

    while left.last() is some(last) and day_of(last) > day {
      invariant every i in 0..=at { @era_on(used[i]) == era_after(@first, left, used[i]) }

      left = left[..left.size - 1]
    }

    if left.last() is some(last) { eras[at] = era_of(last) }
  }

  eras
}

// Gives a new day its era. `used` are the tally's days, including that one.
pub fn Arrivals.add(edit self, used: DaySet, new: Day, era: Era) {
  claim @first == old @first
  claim every day: Day {
    if used.is_among_latest(day, kept_days) {
      @era_on(day) == if day == new { era } else { (old self).era_on(day) }
    }
  }

  if @eras_on([new])[0] == era { return }

  // Most calls come in order, and then the earlier changes stand.
  if @changes.size < kept_days and used.last() == new {
    @changes = @changes[..] + [change_to(era, new)]
    return
  }

  kept = used.latest(kept_days)
  var eras = @eras_on(kept)
  if kept.find(new) is some(at) { eras[at] = era }
  self = Arrivals.of(@first, kept, eras)
}

// Whether each day that `earlier` was for has the same era here, of those that keep theirs.
pub fn Arrivals.keeps(self, used: DaySet, earlier: Arrivals, used_earlier: DaySet) -> Bool {
  claim result
    == (@first == earlier.first and every day: Day {
      if used.is_among_latest(day, kept_days) and used_earlier.has(day) {
        @era_on(day) == earlier.era_on(day)
      }
    })

  if @first != earlier.first { return false }
  (was, now) = (earlier.changes[..], @changes[..])
  if was.size <= now.size
      and now[..was.size] == was
      and now[was.size..].all(
        change => used_earlier.last() is some(last) and last < day_of(change)
      ) {
    proof later_changes_are_ignored(@first, now, was.size)
    return true
  }

  kept = used.latest(kept_days).filter(day => used_earlier.contains(day))
  @eras_on(kept) == earlier.eras_on(kept)
}

proof fn later_changes_are_ignored(first: Era, changes: [Change], count: Size) {
  require count <= changes.size
  claim every day: Day {
    if (every at in count..changes.size { day < day_of(changes[at]) }) {
      era_after(first, changes, day) == era_after(first, changes[..count], day)
    }
  }

  if count < changes.size {
    later_changes_are_ignored(first, changes[..changes.size - 1], count)
  }
}

// It has just the changes that tell which days came before the templates at these positions, which
// are in order.
pub fn Arrivals.trimmed_to(self, positions: [Size]) -> Arrivals {
  claim never panics
  claim terminates

  var kept = List<Change>(), current = positions.partition_point(position => position < @first)
  for change in @changes {
    passed = positions.partition_point(position => position < era_of(change))
    if passed != current { kept.push(change) }
    current = passed
  }

  Arrivals { first: @first, changes: kept }
}

// Those of the tally's days that had arrived by the end of the era, which isn't before `first`.
pub fn Arrivals.days_by(self, used: DaySet, era: Era) -> DaySet {
  var arrived = copy used
  for at, change in @changes {
    if era_of(change) <= era { continue }
    until = if @changes.get(at + 1) is some(next) { day_of(next) } else { days.last_day + 1 }
    arrived.remove_range(day_of(change), until)
  }

  arrived
}
