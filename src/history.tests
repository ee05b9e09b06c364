// A plain model of the warning about broader templates. It keeps a copy of the whole State from
// just before each template is added, and asks each copy who would be affected. It also keeps every
// call, to see who would be if a broader template's had been a target's.
import ./examples
import ./model { Field, PlainCall, Quarter, Who }
import ./retirement { Part, Target }
import ./state { State }
import ./templates { Template }

// Each takes paths from all of those below it.
pub table Pattern | text: Str {
  exact           | "/bills/summary"
  any_id          | `/bills/{id}`
  any_kind        | `/{kind}/summary`
  everything      | `/{kind}/{id}`
}

pub table CalledPath | text: Str {
  bill_summary       | "/bills/summary"
  bill               | "/bills/7"
  quote_summary      | "/quotes/summary"
  quote              | "/quotes/7"
}

fn Pattern.fits(self, path: CalledPath) -> Bool {
  match self {
    :exact => path is :bill_summary
    :any_id => path is :bill_summary | :bill
    :any_kind => path is :bill_summary | :quote_summary
    :everything => true
  }
}

pub data Job { app: Who, customer: Who, path: CalledPath, field: Field, quarters: List<Quarter> }

// A template is added, unless it already has been, and then some calls arrive.
pub data Phase { added: Pattern, jobs: List<Job> }

// `known` are the templates that there were when the call arrived.
pub data Arrival { call: PlainCall, path: CalledPath, known: List<Pattern> }

// The template that counts the call while there are these. It stays with one that it arrived under.
fn Arrival.counted_by(self, added: [Pattern]) -> Pattern? {
  Pattern.all.first_where(pattern => @known.has(pattern) and pattern.fits(@path))
    else Pattern.all.first_where(pattern => added.has(pattern) and pattern.fits(@path))
}

pub data History { state: State, before: Map<Pattern, State>, arrivals: List<Arrival> = [] }

pub fn play(early: [Job], phases: [Phase]) -> History {
  var history = History { state: State {}, before: Map() }
  history.run(early)
  for phase in phases { history.add(phase) }
  history
}

pub fn History.add(edit self, phase: Phase) {
  if not @before.has(phase.added) {
    @before[phase.added] = copy @state
    examples.add_template(edit @state, phase.added.text)
  }

  @run(phase.jobs)
}

fn History.run(edit self, jobs: [Job]) {
  for Job { app, customer, path, field, quarters } in jobs {
    for quarter in quarters {
      model.add_call(edit @state, app, customer, path.text, field.text, quarter)
      call = PlainCall { app, customer, route: :bill, field, day: model.day_in(quarter) }
      @arrivals.push(Arrival { call, path, known: @before.keys() })
    }
  }
}

fn whole(pattern: Pattern) -> Part {
  Part.whole(Template.parse(pattern.text) else panic("that's a template"))
}

// A field that no call uses, in each of these templates that has been added.
pub fn History.targets(self, retired: [Pattern]) -> List<Target> {
  retired
    .filter(pattern => @before.has(pattern))
    .map(pattern => Target { part: Part { ..whole(pattern), field: "unused" }, replacement: none })
}

pub fn History.is_under_broader(self, app: Who, retired: [Pattern], today: Int) -> Bool {
  retired.any(pattern => {
    earlier = @before.get(pattern) else return false
    Pattern.all[Int(pattern) + 1..].any(broader => {
      target = Target { part: whole(broader), replacement: none }
      earlier.usage.count_under((target.part.shape, app.name)) > 0
        and examples.predict(earlier, [target], today).apps.any(row => row.app == app.name)
    })
  })
}

// A target without a field is its whole template.
pub type Retired = (Pattern, Field?)

pub fn History.targets_for(self, retired: [Retired]) -> List<Target> {
  retired.filter(one => @before.has(one.0)).map(((pattern, field)) => Target {
    part: Part { ..whole(pattern), field: field?.text else "" },
    replacement: none,
  })
}

// Whether the app isn't affected by the target, but would be if the calls that one broader template
// had counted, when the target's was added, had been the target's template's too.
pub fn History.has_split_habit(self, app: Who, retired: Retired, today: Int) -> Bool {
  (pattern, field) = retired
  added = @before.keys()
  then = added[..added.find(pattern) else return false]

  // Every call names `parent` or a part of it, so that stands for the whole template.
  parts: List<(model.Route, Field)> = [(:bill, field else :parent)]
  made = @arrivals.filter(one => one.call.app == app)
  own = made.filter(one => one.counted_by(added) == pattern).map(one => one.call)
  not model.is_app_affected(own, app, parts, today)
    and Pattern.all[Int(pattern) + 1..].any(broader => {
      counted = made.filter(one => not one.known.has(pattern) and one.counted_by(then) == broader)
      counted.any(one => one.known.has(broader))
        and model.is_app_affected(own + counted.map(one => one.call), app, parts, today)
    })
}

// Three runs of a job, on a path that every template fits. They're a quarter or a year apart, and
// the last is in the last quarter.
pub data Habit {
  app: Who,
  field: Field,
  is_yearly: Bool,
  customers: [Who; 3],
  is_split_early: Bool,
}

// Plays the phases, with the habit's runs on either side of the start of the one at `split`.
pub fn play_with(habit: Habit, split: Size, early: [Job], phases: [Phase]) -> History {
  Habit { app, field, is_yearly, customers, is_split_early } = habit
  var first = copy early, later = copy phases
  for at, customer in customers {
    quarter = 8 - (2 - at) * (if is_yearly { 4 } else { 1 })
    job = Job { app, customer, path: :bill_summary, field, quarters: [quarter] }
    phase = if at == 0 or (at == 1 and not is_split_early) { split - 1 } else { split }
    if phase < 0 { first.push(job) } else { later[phase].jobs.push(job) }
  }

  play(first, later)
}
