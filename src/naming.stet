// Which calls name a field whole. There are two ways, and neither covers the other.
// - A call names the field itself, as `is_whole` says. That depends on the call's other fields, so
//   it's marked in a layer of the tally as the call is saved.
// - A call names what may be an item of the field, as `lines.0` and `lines.*.amount` do of `lines`.
//   The item's own tally shows that, so nothing is marked.
//
// So a call that names `rates.*` names that whole in the first way, and `rates` in the second.
import ./days { DaySet }
import ./fields
import ./retirement { Part }
import ./tally { Layer, TallyKey }
import ./usage { Use }

// Whether a call that names the field names it whole. The exception for a wildcard only matters to
// a target that's under one, such as `rates.*.tax`.
pub fn is_whole(field: Str, names_part_too: Bool) -> Bool {
  not names_part_too or fields.wildcard_parent(field) is not none
}

// Old calls were never marked if they named a part too, so an old layer may lack its mark.
fn may_be_whole(field: Str, layer: Layer) -> Bool {
  layer.is_whole or (layer.is_old and is_whole(field, names_part_too: true))
}

pub fn has_whole_layer(use: Use) -> Bool {
  use.totals.layers.any(layer => may_be_whole(use.field, layer))
}

// A template's shape and a field.
pub type FieldKey = (Text, Text)

// Some days on which a customer named a field whole through an app, or on which old data can't
// tell.
pub data Sighting { app: Str, customer: Str, field: Str, days: DaySet, is_sure: Bool }

fn Sighting.of(use: Use, field: Str, days: DaySet) -> Sighting {
  Sighting { app: use.app, customer: use.customer, field, days, is_sure: true }
}

// When each of the parents was named whole, in either way. `marked` are their uses that have a
// whole layer, `uses` include those of their items, and `days_of_parts` is from
// `old_days_of_parts`.
pub fn sightings_by_parent(
  marked: [Frozen<Use>],
  uses: [Frozen<Use>],
  parents: Set<FieldKey>,
  days_of_parts: Map<TallyKey, DaySet>,
) -> Map<FieldKey, List<Sighting>> {
  var by_parent = Map<FieldKey, List<Sighting>>()
  for use in marked {
    edit found = by_parent.get_or_insert((use.shape, use.field), [])
    for layer in use.totals.layers {
      if not may_be_whole(use.field, layer) { continue }
      seen = Sighting.of(use, use.field, layer.days)

      // An old call was surely whole only if no part of its field was used that day.
      if layer.is_old
          and days_of_parts.get((use.shape, use.app, use.customer, use.field)) is some(unsure) {
        found.push(Sighting { ..seen, days: layer.days.without(unsure) })
        found.push(Sighting { ..seen, is_sure: false })
      } else {
        found.push(seen)
      }
    }
  }

  // An item's tally has every call that named it or a part of it, and each named its list whole.
  for use in uses {
    list = fields.possible_list(use.field) else continue
    if parents.has((use.shape, list)) {
      by_parent.get_or_insert((use.shape, list), []).push(Sighting.of(use, list, use.totals.days))
    }
  }

  by_parent
}

// The fields whose parts have to be read, to see on which old days they were surely named whole.
pub fn parts_with_old_calls(uses: [Frozen<Use>]) -> List<Part> {
  old_uses = uses.filter(use => use.totals.layers.any(layer => layer.is_old))
  Set.of(old_uses.map(use => Part { template: use.shape, shape: use.shape, field: use.field }))
    .keys()
}

// For each key, the days on which old calls used a part of its field.
pub fn old_days_of_parts(uses: [Frozen<Use>]) -> Map<TallyKey, DaySet> {
  var by_key = Map<TallyKey, DaySet>()
  for use in uses {
    parent = fields.parent(use.field) else continue
    for layer in use.totals.layers {
      if not layer.is_old { continue }
      by_key
        .get_or_insert_by((use.shape, use.app, use.customer, parent), () => copy layer.days)
        .add_all(layer.days)
    }
  }

  by_key
}
