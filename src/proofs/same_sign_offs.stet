// Why a partner's rows depend on no other app's sign-off.
part of readiness

pub spec fn have_same_sign_offs(a: State, b: State, scope: Scope, name: Text) -> Bool {
  every app: Text {
    if scope.has(app) { a.sign_offs.row((name, app)) == b.sign_offs.row((name, app)) }
  }
}

pub proof fn same_rows(
  a: State,
  b: State,
  scope: Scope,
  name: Text,
  targets: [Target],
  retired: [Frozen<Use>],
  today: DayNumber,
) {
  require have_same_sign_offs(a, b, scope, name), scope is :only(_)
  require has_calls_of(retired, a, scope, targets), has_calls_of(retired, b, scope, targets)
  claim if rows_in(a, scope, name, targets, retired, today) returns one
      and rows_in(b, scope, name, targets, retired, today) returns other {
    identical(one, other)
  }

  if signed_apps(a, scope, name) returns ours and signed_apps(b, scope, name) returns theirs {
    same_members_sorted(ours, theirs, (x, y) => x < y)
  }
}
