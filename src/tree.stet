// The usage tree of one template, which has a node for each field that has been used.
import format { Flat }
import json { Json }
import time { DayNumber }
import ./audience { Audience, are_apps_in_use, are_lapsed_apps, customer_count_of, status_of }
import ./fields
import ./outlook { Standing }
import ./retirement { Part }
import ./state { State }
import ./templates { Template }
import ./usage { Reader, Use, are_uses }

// A node covers all that's nested under it. `calls` is for all time, while `apps` and
// `customer_count` are for those who still use it.
pub data Node is Json {
  field: Text,
  calls: Int,
  standing: Flat<Standing>,
  apps: List<Text>,
  customer_count: Int,
  lapsed_apps: List<Text>,
  fields: List<Node>,
}

spec fn under(field: Str, uses: [Frozen<Use>]) -> [Frozen<Use>] {
  uses.filter(use => fields.covers(field, use.field))
}

// This node describes these uses, and each node below it describes those of its own field.
spec fn Node.is_right_for(self, uses: [Frozen<Use>], today: DayNumber) -> Bool {
  @standing.value.status == status_of(uses, today)
    and are_apps_in_use(@apps, uses, today)
    and are_lapsed_apps(@lapsed_apps, uses, today)
    and @customer_count == customer_count_of(uses, today)
    and @calls == uses.sum(use => if use.field == @field { use.totals.calls } else { 0 })
    and @fields.all_distinct(child => child.field)
    and (every use in uses {
      use.field == @field or any child in @fields { fields.covers(child.field, use.field) }
    })
    and every child in @fields {
      fields.is_directly_under(child.field, @field)
        and child.is_right_for(under(child.field, uses), today)
    }
}

pub fn of_template(state: State, reader: Reader, template: Template, today: DayNumber) -> Node {
  proved require reader.is_for(state)

  // The tree is that of all the template's stored uses.
  spec whole = Part { template: template.text, shape: template.shape(), field: "" }
  claim result.field == "" and any uses: List<Frozen<Use>> {
    are_uses(uses, state, reader.scope, [whole]) and result.is_right_for(uses, today)
  }

  Node.of(fields.whole, reader.uses_around(state, [Part.whole(template)]), today)
}

// `uses` are those of the field and of all that's nested under it.
// allow(may-not-terminate): each call goes one level down, and a field has at most 16.
fn Node.of(field: Str, uses: [Frozen<Use>], today: DayNumber) -> Node {
  claim result.field == field and result.is_right_for(uses, today)

  by_child = group_by_child(field, uses)
  names = by_child.keys().sorted()
  var children = List<Node>()
  for done, name in names {
    invariant identical(children.map(child => child.field), names[..done])
    invariant every child in children { child.is_right_for(under(child.field, uses), today) }

    children.push(Node.of(name, by_child[name], today))
  }

  prove identical(children.map(child => child.field), names)
  prove children.all_distinct(child => child.field)

  prove every child in children {
    fields.is_directly_under(child.field, field)
      and child.is_right_for(under(child.field, uses), today)
  }

  prove every name, _ in by_child {
    any child in children { child.field == name }
  }

  prove every use in uses {
    use.field == field or any child in children { fields.covers(child.field, use.field) }
  }

  audience = Audience.of(uses, today)
  Node {
    field,
    calls: uses.sum(use => if use.field == field { use.totals.calls } else { 0 }),
    standing: Flat(audience.outlook.standing(today)),
    apps: audience.apps,
    customer_count: audience.customers.size,
    lapsed_apps: audience.lapsed_apps,
    fields: children,
  }
}

fn group_by_child(field: Str, uses: [Frozen<Use>]) -> Map<Text, List<Frozen<Use>>> {
  claim is_grouped(result, field, uses)

  proof fields.siblings_are_apart(field)
  var by_child = Map<Text, List<Frozen<Use>>>()
  for done, use in uses {
    invariant is_grouped(by_child, field, uses[..done])

    if use.field != field {
      by_child.get_or_insert(fields.step_toward(field, use.field), []).push(use)
    }
  }

  by_child
}

spec fn is_grouped(
  by_child: Map<Text, List<Frozen<Use>>>,
  field: Str,
  uses: [Frozen<Use>],
) -> Bool {
  (every use in uses {
    use.field == field or any child, _ in by_child { fields.covers(child, use.field) }
  })
    and every child, own in by_child {
      fields.is_directly_under(child, field) and identical(own, under(child, uses))
    }
}
