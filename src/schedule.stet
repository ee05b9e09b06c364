// When each target goes, given that several retirements may take it.
part proofs/deadlines

import time { Date }
import ./fields
import ./retirement { Part, Retirement, Target }

// The first day on which a target goes, and the name of the retirement that takes it then.
pub data Deadline { date: Date, retirement: Text }

// By shape and field: the first deadline among the retirements that name that very part. With
// this, a partner's progress needn't compare every target with every other.
pub data Schedule { firsts: Map<(Text, Text), Deadline> }

fn Deadline.is_before(self, other: Deadline) -> Bool {
  @date < other.date or (@date == other.date and @retirement < other.retirement)
}

// The retirement has this part as a target, or one that it's nested under.
pub spec fn takes(proposed: Retirement, part: Part) -> Bool {
  any target in proposed.targets {
    target.part.shape == part.shape and fields.covers(target.part.field, part.field)
  }
}

// README.md's rule, for a target of the retirement called `own`.
pub spec fn is_deadline(
  found: Deadline?,
  part: Part,
  own: Text,
  retirements: [(Text, Retirement)],
) -> Bool {
  opaque
  (if found is some(first) {
    any (name, proposed) in retirements {
      name == first.retirement and proposed.removal_date == first.date and takes(proposed, part)
    }
  })
    and every (name, proposed) in retirements {
      if proposed.removal_date is some(date) and takes(proposed, part) {
        found is some(first)
          and first.date <= date
          and if first.date == date {
            first.retirement == own or (name != own and first.retirement <= name)
          }
      }
    }
}

// A target never goes later than its own retirement says.
pub spec fn is_in_time(found: Deadline?, own_date: Date?) -> Bool {
  if own_date is some(date) { found is some(first) and first.date <= date }
}

pub fn Schedule.of(retirements: [(Text, Retirement)]) -> Schedule {
  claim result.is_of(retirements)

  var planned = Schedule { firsts: Map() }
  for done, (name, proposed) in retirements {
    invariant planned.is_of(retirements[..done])

    date = proposed.removal_date else continue
    planned.add(proposed.targets, Deadline { date, retirement: name })
  }

  planned
}

fn Schedule.add(edit self, targets: [Target], deadline: Deadline) {
  claim every key: (Text, Text) {
    @firsts.get(key)
      == if names(targets, key) {
        earlier((old @firsts).get(key), deadline)
      } else {
        (old @firsts).get(key)
      }
  }

  for done, target in targets {
    invariant every key: (Text, Text) {
      @firsts.get(key)
        == if names(targets[..done], key) {
          earlier((old @firsts).get(key), deadline)
        } else {
          (old @firsts).get(key)
        }
    }

    edit first = @firsts.get_or_insert((target.part.shape, target.part.field), deadline)
    if deadline.is_before(first) { first = deadline }
  }
}

// The deadline of a target of one of the schedule's retirements, which has this name and date.
pub fn Schedule.deadline(self, part: Part, name: Str, own_date: Date?) -> Deadline? {
  claim every retirements: List<(Text, Retirement)> {
    if @is_of(retirements) and is_own(part, name, own_date, retirements) {
      is_deadline(result, part, name, retirements) and is_in_time(result, own_date)
    }
  }

  first = try @first_for(part)
  if own_date == first.date { Deadline { ..first, retirement: name } } else { first }
}

fn Schedule.first_for(self, part: Part) -> Deadline? {
  claim if result is some(first) {
    any outer: Text {
      fields.covers(outer, part.field) and @firsts.get((part.shape, outer)) == first
    }
  }

  claim every outer: Text {
    if fields.covers(outer, part.field) and @firsts.get((part.shape, outer)) is some(other) {
      result is some(first) and not other.is_before(first)
    }
  }

  var first: Deadline? = none
  for outer in fields.lineage(part.field) {
    found = @firsts.get((part.shape, outer)) else continue
    if first is some(known) and not found.is_before(known) { continue }
    first = found
  }

  first
}
