// The steps of `partner_sees_only_its_own`, one for each function that's given the State.
part of progress

proof fn same_progress(a: State, b: State, partner: Partner, today: DayNumber) {
  require have_same_calls(a, b, :only(partner.apps)), have_same_announced(a, b)
  require have_same_signed(a, b, :only(partner.apps))
  claim if of_partner(a, partner, today) returns one
      and of_partner(b, partner, today) returns other {
    identical(one, other)
  }

  usage.same_reader(a, b, :only(partner.apps))
  same_announced(a, b)
  if Reader(a, :only(partner.apps)) returns reader
      and Reader(b, :only(partner.apps)) returns _
      and announced_in(a) returns announced {
    same_each(reader, a, b, announced, today)
  }
}

proof fn same_each(
  reader: Reader,
  a: State,
  b: State,
  announced: [(Text, Retirement)],
  today: DayNumber,
) {
  require have_same_calls(a, b, reader.scope), reader.is_for(a), reader.is_for(b)
  require reader.scope is :only(_), announced.all_distinct(row => row.0)
  require every (name, _) in announced { have_same_sign_offs(a, b, reader.scope, name) }
  claim if with_each(a, reader, announced, today) returns one
      and with_each(b, reader, announced, today) returns other {
    identical(one, other)
  }

  if Schedule.of(announced) returns planned
      and with_each(a, reader, announced, today) returns one
      and with_each(b, reader, announced, today) returns other {
    prove every at in 0..announced.size { identical(one[at], other[at]) } by {
      same_retirement(reader, a, b, planned, announced[at].0, announced[at].1, today)
    }
  }
}

proof fn same_announced(a: State, b: State) {
  require have_same_announced(a, b)
  claim identical(
    a.retirements.entries().filter(row => row.1.is_announced),
    b.retirements.entries().filter(row => row.1.is_announced),
  )

  same_members_sorted(
    a.retirements.entries().filter(row => row.1.is_announced),
    b.retirements.entries().filter(row => row.1.is_announced),
    (x, y) => x.0 < y.0,
  )
}

proof fn same_retirement(
  reader: Reader,
  a: State,
  b: State,
  planned: Schedule,
  name: Str,
  proposed: Retirement,
  today: DayNumber,
) {
  require have_same_calls(a, b, reader.scope), reader.is_for(a), reader.is_for(b)
  require reader.scope is :only(_), have_same_sign_offs(a, b, reader.scope, name)
  claim if with_retirement(a, reader, planned, name, proposed, today) returns one
      and with_retirement(b, reader, planned, name, proposed, today) returns other {
    identical(one, other)
  }

  spec targets = proposed.targets
  if parts_of(targets) returns parts {
    usage.same_uses(reader, a, b, parts)
    if reader.uses_around(a, parts) returns uses {
      warnings.same_warnings(reader, a, b, targets, uses, today)
      if reader.uses_around(b, parts) returns _
          and impact.retired_uses(targets, uses) returns retired {
        readiness.calls_are_read(uses, a, reader.scope, parts, targets)
        readiness.calls_are_read(uses, b, reader.scope, parts, targets)
        readiness.same_rows(a, b, reader.scope, name, targets, retired, today)
      }
    }
  }
}
