// A plain model of the warning about broader templates. It keeps a copy of the whole State from
// just before each template is added, and asks each copy who would be affected.
import ./examples
import ./model { Field, Quarter, Who }
import ./retirement { Part, Target }
import ./state { State }
import ./templates { Template }

// Each takes paths from all of those below it.
pub table Pattern | text: Str {
  exact           | "/bills/summary"
  any_id          | `/bills/{id}`
  any_kind        | `/{kind}/summary`
  everything      | `/{kind}/{id}`
}

pub table CalledPath | text: Str {
  bill_summary       | "/bills/summary"
  bill               | "/bills/7"
  quote_summary      | "/quotes/summary"
  quote              | "/quotes/7"
}

pub data Job { app: Who, customer: Who, path: CalledPath, field: Field, quarters: List<Quarter> }

// A template is added, unless it already has been, and then some calls arrive.
pub data Phase { added: Pattern, jobs: List<Job> }

pub data History { state: State, before: Map<Pattern, State> }

pub fn play(early: [Job], phases: [Phase]) -> History {
  var history = History { state: State {}, before: Map() }
  history.run(early)
  for phase in phases { history.add(phase) }
  history
}

pub fn History.add(edit self, phase: Phase) {
  if not @before.has(phase.added) {
    @before[phase.added] = copy @state
    examples.add_template(edit @state, phase.added.text)
  }

  @run(phase.jobs)
}

fn History.run(edit self, jobs: [Job]) {
  for Job { app, customer, path, field, quarters } in jobs {
    for quarter in quarters {
      model.add_call(edit @state, app, customer, path.text, field.text, quarter)
    }
  }
}

fn whole(pattern: Pattern) -> Part {
  Part.whole(Template.parse(pattern.text) else panic("that's a template"))
}

// A field that no call uses, in each of these templates that has been added.
pub fn History.targets(self, retired: [Pattern]) -> List<Target> {
  retired
    .filter(pattern => @before.has(pattern))
    .map(pattern => Target { part: Part { ..whole(pattern), field: "unused" }, replacement: none })
}

pub fn History.is_under_broader(self, app: Who, retired: [Pattern], today: Int) -> Bool {
  retired.any(pattern => {
    earlier = @before.get(pattern) else return false
    Pattern.all[Int(pattern) + 1..].any(broader => {
      target = Target { part: whole(broader), replacement: none }
      earlier.usage.count_under((target.part.shape, app.name)) > 0
        and examples.predict(earlier, [target], today).apps.any(row => row.app == app.name)
    })
  })
}
