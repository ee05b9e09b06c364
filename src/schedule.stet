// When each target goes, given that several retirements may take it.
import time { Date }
import ./fields
import ./retirement { Part, Retirement }

// The first day on which a target goes, and the name of the retirement that takes it then.
pub data Deadline { date: Date, retirement: Text }

// By shape and field: the first deadline among the retirements that name that very part. With
// this, a partner's progress needn't compare every target with every other.
pub data Schedule { firsts: Map<(Text, Text), Deadline> }

fn Deadline.is_before(self, other: Deadline) -> Bool {
  @date < other.date or (@date == other.date and @retirement < other.retirement)
}

pub fn Schedule.of(retirements: [(Text, Retirement)]) -> Schedule {
  var firsts = Map<(Text, Text), Deadline>()
  for (name, proposed) in retirements {
    deadline = Deadline { date: proposed.removal_date else continue, retirement: name }
    for target in proposed.targets {
      edit first = firsts.get_or_insert((target.part.shape, target.part.field), deadline)
      if deadline.is_before(first) { first = deadline }
    }
  }

  Schedule { firsts }
}

// The deadline of a target of one of the schedule's retirements, which has this name and date.
pub fn Schedule.deadline(self, part: Part, name: Str, own_date: Date?) -> Deadline? {
  first = try @first_for(part)
  if own_date == first.date { Deadline { ..first, retirement: name } } else { first }
}

fn Schedule.first_for(self, part: Part) -> Deadline? {
  var first: Deadline? = none
  for outer in fields.lineage(part.field) {
    found = @firsts.get((part.shape, outer)) else continue
    if first is some(known) and not found.is_before(known) { continue }
    first = found
  }

  first
}
