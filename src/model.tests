// A plain model of the whole way from calls to a report, which keeps every call and tries every
// chain of days.
import time
import ./calls
import ./days { Day }
import ./examples
import ./habits { Cadence }
import ./outlook { Habit, Standing, Status }
import ./retirement { Part }
import ./state { State }
import ./templates { Template }

pub type Who = one | two
pub type Route = bill | summary
pub type Quarter = Int where 0 <= it <= 8

pub table Field | text: Str {
  parent        | "a"
  child         | "a.b"
  deep          | "a.b.c"
  alike         | "a.bc"
}

pub data Run { app: Who, customer: Who, route: Route, field: Field, quarters: List<Quarter> }
pub data PlainCall { app: Who, customer: Who, route: Route, field: Field, day: Int }

const first_day = 20_000

pub fn is_within(inner: Field, outer: Field) -> Bool {
  inner == outer or outer == :parent or (outer == :child and inner == :deep)
}

// The day on which each of these days' habits expects its next use. Calls are a whole number of
// quarters apart, so no habit is monthly.
fn next_uses(days: [Int], cadence: Str) -> List<Int> {
  days.filter_map(last => {
    is_quarterly = days.has(last - 91) and days.has(last - 182)
    is_yearly = days.has(last - 364) and [91, 182, 273].any(back => not days.has(last - back))
    if cadence == "quarterly" and is_quarterly { return months_after(last, 3) }
    if cadence == "yearly" and is_yearly { months_after(last, 12) } else { none }
  })
}

fn is_alive(days: [Int], today: Int) -> Bool {
  days.any(last => today <= last + 100)
    or next_uses(days, "quarterly").any(next => today <= next + 45)
    or next_uses(days, "yearly").any(next => today <= next + 45)
}

fn months_after(start: Int, months: Int) -> Int {
  (time.Date.from_day_number(start).plus_months(months) else panic("that's a date")).day_number()
}

// The days of these calls for each field that's retired.
fn days_by_field(made: [PlainCall], retired: [(Route, Field)]) -> List<List<Int>> {
  retired.flat_map(
    ((route, outer)) => Field.all.filter(field => is_within(field, outer)).map(field => {
      made
        .filter(call => call.route == route and is_within(call.field, field))
        .map(call => call.day)
    })
  )
}

// Whether these calls keep alive any field that's retired.
pub fn is_affected(made: [PlainCall], retired: [(Route, Field)], today: Int) -> Bool {
  days_by_field(made, retired).any(days => is_alive(days, today))
}

pub fn is_customer_affected(
  made: [PlainCall],
  customer: Who,
  retired: [(Route, Field)],
  today: Int,
) -> Bool {
  own = by_customer(made, customer)
  is_affected(own, retired, today)
    or Who.all.any(app => is_affected(by_app(own, app), retired, today))
}

pub fn customer_count(made: [PlainCall], retired: [(Route, Field)], today: Int) -> Int {
  Who.all.count(customer => is_customer_affected(made, customer, retired, today))
}

pub fn is_app_affected(made: [PlainCall], app: Who, retired: [(Route, Field)], today: Int) -> Bool {
  is_affected(by_app(made, app), retired, today)
    or Who.all.any(customer => is_customer_affected(by_app(made, app), customer, retired, today))
}

pub fn by_app(made: [PlainCall], app: Who) -> List<PlainCall> {
  made.filter(call => call.app == app)
}

pub fn by_customer(made: [PlainCall], customer: Who) -> List<PlainCall> {
  made.filter(call => call.customer == customer)
}

// The status and the dates that a report should show for these calls' use of a field.
pub fn standing_of(made: [PlainCall], retired: [(Route, Field)], today: Int) -> Standing {
  var pools = days_by_field(made, retired)
  for customer in Who.all {
    pools.append(days_by_field(by_customer(made, customer), retired))
  }

  for app in Who.all {
    pools.append(days_by_field(by_app(made, app), retired))
    for customer in Who.all {
      pools.append(days_by_field(by_customer(by_app(made, app), customer), retired))
    }
  }

  var habits = List<Habit>()
  for cadence in [Cadence.quarterly, Cadence.yearly] {
    next = pools.flat_map(days => next_uses(days, cadence.name)).max() else continue
    if today <= next + 45 {
      habits.push(Habit { cadence, next_expected: date(next), awaited_until: date(next + 45) })
    }
  }

  last = pools.filter_map(days => days.max()).max()
    else return Standing { status: :never_used, last_used: none, habits }
  status: Status = if today <= last + 100 {
    :active
  } else if habits.is_empty() {
    :abandoned
  } else {
    :expected
  }

  Standing { status, last_used: date(last), habits }
}

fn date(day: Int) -> time.Date { time.Date.from_day_number(day) }

fn template_of(route: Route) -> Str {
  if route is :bill { `/bills/{id}` } else { "/bills/summary" }
}

pub fn template(route: Route) -> Template {
  Template.parse(template_of(route)) else panic("that's a template")
}

pub fn part(route: Route, field: Field) -> Part {
  Part { ..Part.whole(template(route)), field: field.text }
}

// Up to 510 days after the last possible call.
pub fn day_after(days_on: u8) -> Int { first_day + 8 * 91 + 2 * Int(days_on) }

// Records the early runs before their templates are added, and the late ones after.
pub fn play(early: [Run], late: [Run]) -> (State, List<PlainCall>) {
  var state = State {}, made = List<PlainCall>()
  add_runs(edit state, edit made, early)
  add_templates(edit state)
  add_runs(edit state, edit made, late)
  (state, made)
}

pub fn add_templates(edit state: State) {
  for route in Route.all { examples.add_template(edit state, template_of(route)) }
}

fn add_runs(edit state: State, edit made: List<PlainCall>, runs: [Run]) {
  for Run { app, customer, route, field, quarters } in runs {
    for quarter in quarters {
      add_call(edit state, app, customer, path_of(route, quarter), field.text, quarter)
      made.push(PlainCall { app, customer, route, field, day: day_in(quarter) })
    }
  }
}

pub fn day_in(quarter: Quarter) -> Day { first_day + quarter * 91 }

fn path_of(route: Route, quarter: Quarter) -> Text {
  if route is :bill { "/bills/{quarter}" } else { "/bills/summary" }
}

// `fields` are separated by spaces.
pub fn add_call(
  edit state: State,
  app: Who,
  customer: Who,
  path: Str,
  fields: Str,
  quarter: Quarter,
) {
  sent = calls.Call {
    app: app.name,
    customer: customer.name,
    path,
    day: day_in(quarter),
    fields: fields.words().map(field => Text(field)),
  }

  _ = calls.record(edit state, [sent])
}

// The fields of a call, and those that it names whole. "" is the template, and "-" is none.
pub table Naming     | fields: Str     | whole: Str {
  nothing            | ""              | "-"
  parent             | "a"             | "a"
  child              | "a.b"           | "a.b"
  deep               | "a.b.c"         | "a.b.c"
  parent_and_part    | "a a.x"         | "-"
  wildcard           | "a.*"           | "a"
  child_wildcard     | "a.b.*"         | "a.b"
  wildcard_and_parts | "a.* a.*.x a.x" | "a"
  inner_wildcard     | "a.*.x"         | "a"
  other_wildcard     | "ab.*"          | "-"
  everything         | "* x"           | ""
  item               | "a.0"           | "a"
  part_of_item       | "a a.b.12.c"    | "a.b"
  two_lists          | "a.1.x a.b.*.2" | "a,a.b"
  outer_item         | "7.a"           | ""
  list_in_sibling    | "a.x.0"         | "-"
  not_items          | "a.0a a.b.a0.c" | "-"
}

fn Naming.names_whole(self, field: Str) -> Bool { @whole.split(',').has(field) }

pub data NamingRun {
  app: Who,
  customer: Who,
  route: Route,
  naming: Naming,
  quarters: List<Quarter>,
}

pub fn add_naming_runs(edit state: State, runs: [NamingRun]) {
  for NamingRun { app, customer, route, naming, quarters } in runs {
    for quarter in quarters {
      add_call(edit state, app, customer, path_of(route, quarter), naming.fields, quarter)
    }
  }
}

// Whether the app's calls that name a parent of the field whole are alive by themselves. They may
// be all of those calls or one parent's, and all of its customers' or one's.
pub fn uses_parent(runs: [NamingRun], app: Who, route: Route, field: Field, today: Int) -> Bool {
  parents: List<Str> = match field {
    :parent => [""]
    :child | :alike => ["", "a"]
    :deep => ["", "a", "a.b"]
  }

  named = runs.filter(
    run => run.app == app
      and run.route == route
      and parents.any(parent => run.naming.names_whole(parent))
  )
  var pools = parents.map(parent => named.filter(run => run.naming.names_whole(parent)))
  pools.push(named)
  pools.any(pool => {
    are_alive(pool, today)
      or Who.all.any(customer => are_alive(pool.filter(run => run.customer == customer), today))
  })
}

fn are_alive(runs: [NamingRun], today: Int) -> Bool {
  is_alive(runs.flat_map(run => run.quarters.map(quarter => day_in(quarter))), today)
}

pub type FewDays = Int where -1 <= it <= 8

// A sign-off's first day is that of a possible call, the day after one, or close to today.
pub type Start = on(Quarter) | after(Quarter) | days_ago(FewDays)

// Without `parts`, the app signed for just what's being retired.
pub data Signing { start: Start, parts: List<(Route, Field)>? }

pub fn Signing.since(self, today: Int) -> Int {
  match @start {
    :on(quarter) => day_in(quarter)
    :after(quarter) => day_in(quarter) + 1
    :days_ago(days) => today - days
  }
}

fn is_among(parts: [(Route, Field)], route: Route, field: Field) -> Bool {
  parts.any(part => part.0 == route and is_within(field, part.1))
}

// The days of the calls that count for a target.
pub fn days_of_use(made: [PlainCall], retired: [(Route, Field)]) -> List<Int> {
  made.filter(call => is_among(retired, call.route, call.field)).map(call => call.day)
}

// `own` are the calls of the app that signed.
pub fn Signing.state(self, own: [PlainCall], retired: [(Route, Field)], today: Int) -> Text {
  signed = @parts else copy retired
  if retired.any(((route, field)) => not is_among(signed, route, field)) { return "outdated" }
  if days_of_use(own, retired).any(day => day >= @since(today)) { return "broken" }
  if today < @since(today) + 7 { "waiting" } else { "holds" }
}

// `own` are one customer's calls.
pub fn is_outstanding(
  own: [PlainCall],
  uncleared: [Who],
  retired: [(Route, Field)],
  today: Int,
) -> Bool {
  uncleared.any(app => is_affected(by_app(own, app), retired, today))
    or Route.all.any(route => Field.all.any(field => {
      of_field = own.filter(call => call.route == route and is_within(call.field, field))
      rest = of_field.filter(call => {
        of_field.any(other => uncleared.has(other.app) and call.day <= other.day)
      })

      is_among(retired, route, field) and is_alive(rest.map(call => call.day), today)
    }))
}

pub type PlanName = a | b | c | d
pub type PlanTargets = List<(Route, Field?)> where 1 <= it.size <= 200
pub type Week = Int where 0 <= it <= 2

// A retirement. A target without a field is its whole template, and `week` picks a date from a few,
// so that ties are common.
pub data Plan { targets: PlanTargets, week: Week?, is_announced: Bool }

pub fn Plan.date(self) -> time.Date? { @week.map(week => date(day_in(8) + 7 * week)) }

fn Plan.takes(self, route: Route, field: Field?) -> Bool {
  @targets.any(((its_route, its_field)) => {
    outer = its_field else return its_route == route
    its_route == route and field is some(inner) and is_within(inner, outer)
  })
}

// The deadline of each of the named plan's targets, as a date and a name.
pub fn deadlines(plans: Map<PlanName, Plan>, own: PlanName) -> List<(time.Date, PlanName)?> {
  plans[own].targets.map(((route, field)) => {
    for week in 0..=2 {
      for name in [own, :a, :b, :c, :d] {
        plan = plans.get(name) else continue
        if plan.week == week and plan.takes(route, field) { return (try plan.date(), name) }
      }
    }

    none
  })
}
