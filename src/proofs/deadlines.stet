// Why a Schedule gives the deadlines of the retirements that it was made from.
part of schedule

spec fn names(targets: [Target], key: (Text, Text)) -> Bool {
  any target in targets { target.part.shape == key.0 and target.part.field == key.1 }
}

spec fn earlier(known: Deadline?, new: Deadline) -> Deadline? {
  if known is some(first) and not new.is_before(first) { first } else { new }
}

// The retirement called `own` is among these, takes the part, and has that date.
pub spec fn is_own(
  part: Part,
  own: Text,
  own_date: Date?,
  retirements: [(Text, Retirement)],
) -> Bool {
  (any (name, proposed) in retirements { name == own and takes(proposed, part) })
    and every (name, proposed) in retirements {
      if name == own { proposed.removal_date == own_date }
    }
}

// Each entry is from a dated retirement that names its part, and no other that does comes first.
pub spec fn Schedule.is_of(self, retirements: [(Text, Retirement)]) -> Bool {
  opaque
  (every key, first in @firsts {
    any (name, proposed) in retirements {
      name == first.retirement
        and proposed.removal_date == first.date
        and names(proposed.targets, key)
    }
  })
    and every (name, proposed) in retirements {
      every target in proposed.targets {
        if proposed.removal_date is some(date) {
          @firsts.get((target.part.shape, target.part.field)) is some(first)
            and (first.date < date or (first.date == date and first.retirement <= name))
        }
      }
    }
}

pub proof fn undated_are_ignored(
  planned: Schedule,
  some_of: [(Text, Retirement)],
  all: [(Text, Retirement)],
) {
  require planned.is_of(some_of), every row in some_of { all.has(row) }
  require every row in all { row.1.removal_date is none or some_of.has(row) }
  claim planned.is_of(all)
}
