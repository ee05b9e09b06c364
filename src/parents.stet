// The warning about parents. A call that names `contact` whole may or may not need `contact.fax`,
// and one that names `lines.0.amount` may or may not mean `lines.amount`. naming.stet says which
// calls name a parent whole, and this says which apps are warned of for them.
import time { DayNumber }
import ./days { Day, DaySet }
import ./fields
import ./naming { FieldKey, Sighting }
import ./outlook { Outlook }
import ./retirement { Part, Target }
import ./state { State }
import ./tally { TallyKey }
import ./usage { Reader, Use, have_same_calls }

// The apps whose calls that name a target's parent whole are active or expected by themselves.
pub fn apps_using(
  state: State,
  reader: Reader,
  targets: [Target],
  uses: [Frozen<Use>],
  today: DayNumber,
) -> List<Text> {
  proved require reader.is_for(state)

  marked = marked_parents(targets, uses)
  nested = reader.uses_around(state, naming.parts_with_old_calls(marked))
  apps_in(targets, marked, uses, naming.old_days_of_parts(nested), today)
}

// The answer depends on no calls outside the Reader's scope.
pub proof fn same_apps(
  reader: Reader,
  a: State,
  b: State,
  targets: [Target],
  uses: [Frozen<Use>],
  today: DayNumber,
) {
  require have_same_calls(a, b, reader.scope), reader.is_for(a), reader.is_for(b)
  claim if apps_using(a, reader, targets, uses, today) returns one
      and apps_using(b, reader, targets, uses, today) returns other {
    identical(one, other)
  }

  if marked_parents(targets, uses) returns marked
      and naming.parts_with_old_calls(marked) returns parts {
    usage.same_uses(reader, a, b, parts)
  }
}

// The uses of the targets' parents that may have calls which were marked as whole.
fn marked_parents(targets: [Target], uses: [Frozen<Use>]) -> List<Frozen<Use>> {
  parents = all_parents(targets)
  uses.filter(use => naming.has_whole_layer(use) and parents.has((use.shape, use.field)))
}

fn apps_in(
  targets: [Target],
  marked: [Frozen<Use>],
  uses: [Frozen<Use>],
  days_of_parts: Map<TallyKey, DaySet>,
  today: DayNumber,
) -> List<Text> {
  by_parent = naming.sightings_by_parent(marked, uses, all_parents(targets), days_of_parts)

  // Targets often have the same parents.
  lineages = Set.of(targets.map(target => parents_of(target).filter(key => by_parent.has(key))))
  var listed = Set<Text>()
  for lineage in lineages {
    for app, own in lineage.flat_map(key => by_parent[key]).group_by(seen => seen.app) {
      if not listed.has(app) and is_any_parent_in_use(own, today) { listed.add(app) }
    }
  }

  listed.keys().sorted()
}

// All that a target is nested under, ending with its whole template.
fn parents_of(target: Target) -> List<FieldKey> {
  fields.lineage(target.part.field)[1..].map(field => (copy target.part.shape, copy field))
}

fn all_parents(targets: [Target]) -> Set<FieldKey> {
  Set.of(targets.flat_map(target => parents_of(target)))
}

// A job may name one parent in one run, and another in the next.
fn is_any_parent_in_use(own: [Sighting], today: DayNumber) -> Bool {
  any_pool(own, pool => may_be_in_use(pool, today))
    or own
      .group_by(seen => seen.field)
      .any((_, same) => any_pool(same, pool => may_be_in_use(pool, today)))
}

// As for an app that's affected, habits are sought in all of its days, and in each customer's.
fn any_pool(own: [Sighting], passes: fn([Sighting]) -> Bool) -> Bool {
  passes(own) or own.group_by(seen => seen.customer).any((_, pool) => passes(pool))
}

fn may_be_in_use(pool: [Sighting], today: DayNumber) -> Bool {
  Outlook.at_most(days_in(pool), days_in(pool.filter(seen => seen.is_sure))).is_in_use(today)
}

fn days_in(pool: [Sighting]) -> List<Day> {
  var used = copy (pool.first() else return []).days
  for seen in pool { used.add_all(seen.days) }
  used.list()
}
