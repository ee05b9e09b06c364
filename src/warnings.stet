// Finds the apps that a retirement may break, though their calls don't count for what it retires.
import time { DayNumber }
import ./days { DaySet }
import ./fields
import ./outlook { Outlook }
import ./retirement { Target }
import ./usage { Use }

// Some of the days on which a customer called a field through an app.
data Sighting { app: Str, customer: Str, field: Str, days: DaySet }

// A call that names `contact` whole may or may not need `contact.fax`. Returns the apps whose calls
// of that kind are active or expected by themselves, in order.
pub fn apps_using_parents(targets: [Target], uses: [Frozen<Use>], today: DayNumber) -> List<Text> {
  by_parent = parents_named_whole(targets, uses)

  // Targets often have the same parents.
  lineages = Set.of(targets.map(target => parents_of(target).filter(key => by_parent.has(key))))
  var listed = Set<Text>()
  for lineage in lineages {
    for app, own in lineage.flat_map(key => by_parent[key]).group_by(seen => seen.app) {
      if not listed.has(app) and is_any_parent_in_use(own, today) { listed.add(app) }
    }
  }

  listed.keys().sorted()
}

// A template's shape and a field.
type FieldKey = (Text, Text)

// All that a target is nested under, ending with its whole template.
fn parents_of(target: Target) -> List<FieldKey> {
  fields.lineage(target.part.field)[1..].map(field => (copy target.part.shape, copy field))
}

fn parents_named_whole(targets: [Target], uses: [Frozen<Use>]) -> Map<FieldKey, List<Sighting>> {
  parents = Set.of(targets.flat_map(target => parents_of(target)))
  var by_parent = Map<FieldKey, List<Sighting>>()
  for use in uses {
    for named in [some(use.field[..]), fields.wildcard_parent(use.field)] {
      field = named else continue
      key: FieldKey = (use.shape, field)
      if not parents.has(key) { continue }
      for layer in use.tally.layers {
        if not layer.is_whole { continue }
        seen = Sighting { app: use.app, customer: use.customer, field, days: layer.days }
        by_parent.get_or_insert(key, []).push(seen)
      }
    }
  }

  by_parent
}

// A job may name one parent in one run, and another in the next.
fn is_any_parent_in_use(own: [Sighting], today: DayNumber) -> Bool {
  any_pool(own, pool => is_in_use(pool, today))
    or own
      .group_by(seen => seen.field)
      .any((_, same) => any_pool(same, pool => is_in_use(pool, today)))
}

// As for an app that's affected, habits are sought in all of its days, and in each customer's.
fn any_pool(own: [Sighting], passes: fn([Sighting]) -> Bool) -> Bool {
  passes(own) or own.group_by(seen => seen.customer).any((_, pool) => passes(pool))
}

fn is_in_use(pool: [Sighting], today: DayNumber) -> Bool {
  var used = copy pool[0].days
  for seen in pool { used.add_all(seen.days) }
  Outlook.of(used).is_in_use(today)
}
