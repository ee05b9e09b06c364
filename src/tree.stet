// The usage tree of one template, which has a node for each field that has been used.
import format { Flat }
import json { Json }
import time { DayNumber }
import ./audience { Audience }
import ./fields
import ./outlook { Standing }
import ./usage { Use }

// A node covers all that's nested under it. `calls` is for all time, while `apps` and
// `customer_count` are for those who still use it.
pub data Node is Json {
  field: Text,
  calls: Int,
  standing: Flat<Standing>,
  apps: List<Text>,
  customer_count: Int,
  lapsed_apps: List<Text>,
  fields: List<Node>,
}

// `uses` are those of the field and of all that's nested under it.
// allow(may-not-terminate): each call goes one level down, and a field has at most 16.
pub fn Node.of(field: Str, uses: [Frozen<Use>], today: DayNumber) -> Node {
  claim every use in uses {
    if use.outlook.is_in_use(today) { result.standing.value.status is :active | :expected }
  }

  var calls = 0, by_child = Map<Text, List<Frozen<Use>>>()
  for use in uses {
    if use.field == field {
      calls += use.tally.calls
    } else {
      by_child.get_or_insert(fields.step_toward(field, use.field), []).push(use)
    }
  }

  audience = Audience.of(uses, today)
  Node {
    field,
    calls,
    standing: Flat(audience.outlook.standing(today)),
    apps: audience.apps,
    customer_count: audience.customers.size,
    lapsed_apps: audience.lapsed_apps,
    fields: by_child.keys().sorted().map(child => Node.of(child, by_child[child], today)),
  }
}
