// Why a partner's warning about broader templates depends on no other app's calls.
part of broader

pub proof fn same_apps(
  a: State,
  b: State,
  scope: Scope,
  targets: [Target],
  uses: [Frozen<Use>],
  today: DayNumber,
) {
  require have_same_calls(a, b, scope), scope is :only(_)
  claim if apps_under(a, scope, targets, uses, today) returns one
      and apps_under(b, scope, targets, uses, today) returns other {
    identical(one, other)
  }

  if apps_under(a, scope, targets, uses, today) returns _
      and apps_under(b, scope, targets, uses, today) returns _
      and a.templates.all().values() returns known
      and b.templates.all().values() returns theirs {
    prove identical(known, theirs)
    prove narrower_by_shape(targets, known, none) returns _
    if narrower_by_shape(targets, known, none) returns narrower and not narrower.is_empty() {
      prove whole_parts(narrower) returns _
      if whole_parts(narrower) returns parts
          and all_positions(narrower) returns positions
          and rows.tallies_around(a.usage, scope, parts, positions) returns one
          and rows.tallies_around(b.usage, scope, parts, positions) returns other {
        rows.same_rows(
          one,
          a.usage,
          other,
          b.usage,
          tally => tally.trimmed_to(positions),
          key => is_around(key, scope, parts),
        )
        prove rows_by_app(one) returns _
        if rows_by_app(one) returns by_app
            and uses_by_app(uses) returns used
            and Matcher.of(known) returns matcher {
          same_listed(by_app, a.unmatched, b.unmatched, used, matcher, narrower, today)
        }
      }
    }
  }
}

proof fn same_listed(
  by_app: Map<Text, List<[Row]>>,
  a: Tallies,
  b: Tallies,
  uses: Map<Text, List<Frozen<Use>>>,
  matcher: Matcher,
  narrower: NarrowerByShape,
  today: DayNumber,
) {
  require every key: TallyKey {
    if by_app.has(key.0) { a.row(key) == b.row(key) }
  }

  claim if listed_apps(by_app, a, uses, matcher, narrower, today) returns one
      and listed_apps(by_app, b, uses, matcher, narrower, today) returns other {
    identical(one, other)
  }

  if listed_apps(by_app, a, uses, matcher, narrower, today) returns one
      and listed_apps(by_app, b, uses, matcher, narrower, today) returns other {
    prove every app, _ in by_app { one.has(app) == other.has(app) } by {
      if rows.early(a, app) returns ours and rows.early(b, app) returns theirs {
        rows.same_rows(ours, a, theirs, b, tally => tally, key => key.0 == app)
      }
    }

    same_members_sorted(one, other, (x, y) => x < y)
  }
}

spec fn is_answer(
  answer: Bool,
  app: Text,
  own: [[Row]],
  unmatched: Tallies,
  uses: Map<Text, List<Frozen<Use>>>,
  matcher: Matcher,
  narrower: NarrowerByShape,
  today: DayNumber,
) -> Bool {
  rows.early(unmatched, app) returns _
    and is_listed(
      own,
      rows.early(unmatched, app),
      uses.get(app) else [],
      matcher,
      narrower,
      today,
    ) returns _
    and answer
      == is_listed(own, rows.early(unmatched, app), uses.get(app) else [], matcher, narrower, today)
}
