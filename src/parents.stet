// The warning about parents. A call that names `contact` whole may or may not need `contact.fax`,
// and one that names `lines.0.amount` may or may not mean `lines.amount`.
import time { DayNumber }
import ./days { Day, DaySet }
import ./fields
import ./outlook { Outlook }
import ./retirement { Part, Target }
import ./state { State }
import ./tally { Layer, TallyKey }
import ./usage { Reader, Use, have_same_calls }

// Some days on which a customer called a field through an app, or on which old data can't tell.
data Sighting { app: Str, customer: Str, field: Str, days: DaySet, is_sure: Bool }

fn Sighting.of(use: Use, field: Str, days: DaySet) -> Sighting {
  Sighting { app: use.app, customer: use.customer, field, days, is_sure: true }
}

// The apps whose calls that name a target's parent whole are active or expected by themselves.
pub fn apps_using(
  state: State,
  reader: Reader,
  targets: [Target],
  uses: [Frozen<Use>],
  today: DayNumber,
) -> List<Text> {
  proved require reader.is_for(state)

  naming = naming_a_parent(targets, uses)
  nested = reader.uses_around(state, parts_with_old_calls(naming))
  apps_in(targets, naming, uses, old_days_of_parts(nested), today)
}

// The answer depends on no calls outside the Reader's scope.
pub proof fn same_apps(
  reader: Reader,
  a: State,
  b: State,
  targets: [Target],
  uses: [Frozen<Use>],
  today: DayNumber,
) {
  require have_same_calls(a, b, reader.scope), reader.is_for(a), reader.is_for(b)
  claim if apps_using(a, reader, targets, uses, today) returns one
      and apps_using(b, reader, targets, uses, today) returns other {
    identical(one, other)
  }

  if naming_a_parent(targets, uses) returns naming and parts_with_old_calls(naming) returns parts {
    usage.same_uses(reader, a, b, parts)
  }
}

fn naming_a_parent(targets: [Target], uses: [Frozen<Use>]) -> List<Frozen<Use>> {
  parents = all_parents(targets)
  uses.filter(use => {
    use.totals.layers.any(layer => may_be_whole(use, layer)) and parents.has((use.shape, use.field))
  })
}

fn apps_in(
  targets: [Target],
  naming: [Frozen<Use>],
  uses: [Frozen<Use>],
  days_of_parts: Map<TallyKey, DaySet>,
  today: DayNumber,
) -> List<Text> {
  by_parent = sightings_by_parent(naming, uses, all_parents(targets), days_of_parts)

  // Targets often have the same parents.
  lineages = Set.of(targets.map(target => parents_of(target).filter(key => by_parent.has(key))))
  var listed = Set<Text>()
  for lineage in lineages {
    for app, own in lineage.flat_map(key => by_parent[key]).group_by(seen => seen.app) {
      if not listed.has(app) and is_any_parent_in_use(own, today) { listed.add(app) }
    }
  }

  listed.keys().sorted()
}

// A template's shape and a field.
type FieldKey = (Text, Text)

// All that a target is nested under, ending with its whole template.
fn parents_of(target: Target) -> List<FieldKey> {
  fields.lineage(target.part.field)[1..].map(field => (copy target.part.shape, copy field))
}

fn all_parents(targets: [Target]) -> Set<FieldKey> {
  Set.of(targets.flat_map(target => parents_of(target)))
}

// Old data doesn't say whether a wildcard was named in the same call as a part of it.
fn may_be_whole(use: Use, layer: Layer) -> Bool {
  layer.is_whole or (layer.is_old and fields.wildcard_parent(use.field) is not none)
}

fn sightings_by_parent(
  naming: [Frozen<Use>],
  uses: [Frozen<Use>],
  parents: Set<FieldKey>,
  days_of_parts: Map<TallyKey, DaySet>,
) -> Map<FieldKey, List<Sighting>> {
  var by_parent = Map<FieldKey, List<Sighting>>()
  for use in naming {
    edit found = by_parent.get_or_insert((use.shape, use.field), [])
    for layer in use.totals.layers {
      if not may_be_whole(use, layer) { continue }
      seen = Sighting.of(use, use.field, layer.days)

      // An old call was surely whole only if no part of its field was used that day.
      if layer.is_old
          and days_of_parts.get((use.shape, use.app, use.customer, use.field)) is some(unsure) {
        found.push(Sighting { ..seen, days: layer.days.without(unsure) })
        found.push(Sighting { ..seen, is_sure: false })
      } else {
        found.push(seen)
      }
    }
  }

  // An item's tally has every call that named it or a part of it, and each named its list whole.
  for use in uses {
    list = fields.possible_list(use.field) else continue
    if parents.has((use.shape, list)) {
      by_parent.get_or_insert((use.shape, list), []).push(Sighting.of(use, list, use.totals.days))
    }
  }

  by_parent
}

// The fields whose parts have to be read, to see on which old days they were surely named whole.
fn parts_with_old_calls(uses: [Frozen<Use>]) -> List<Part> {
  old_uses = uses.filter(use => use.totals.layers.any(layer => layer.is_old))
  Set.of(old_uses.map(use => Part { template: use.shape, shape: use.shape, field: use.field }))
    .keys()
}

// For each key, the days on which old calls used a part of its field.
fn old_days_of_parts(uses: [Frozen<Use>]) -> Map<TallyKey, DaySet> {
  var by_key = Map<TallyKey, DaySet>()
  for use in uses {
    parent = fields.parent(use.field) else continue
    for layer in use.totals.layers {
      if not layer.is_old { continue }
      by_key
        .get_or_insert_by((use.shape, use.app, use.customer, parent), () => copy layer.days)
        .add_all(layer.days)
    }
  }

  by_key
}

// A job may name one parent in one run, and another in the next.
fn is_any_parent_in_use(own: [Sighting], today: DayNumber) -> Bool {
  any_pool(own, pool => may_be_in_use(pool, today))
    or own
      .group_by(seen => seen.field)
      .any((_, same) => any_pool(same, pool => may_be_in_use(pool, today)))
}

// As for an app that's affected, habits are sought in all of its days, and in each customer's.
fn any_pool(own: [Sighting], passes: fn([Sighting]) -> Bool) -> Bool {
  passes(own) or own.group_by(seen => seen.customer).any((_, pool) => passes(pool))
}

fn may_be_in_use(pool: [Sighting], today: DayNumber) -> Bool {
  Outlook.at_most(days_in(pool), days_in(pool.filter(seen => seen.is_sure))).is_in_use(today)
}

fn days_in(pool: [Sighting]) -> List<Day> {
  var used = copy (pool.first() else return []).days
  for seen in pool { used.add_all(seen.days) }
  used.list()
}
