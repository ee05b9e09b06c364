// A proposal to retire some parts of the interface.
import time { Date }
import server/store
import ./fields
import ./templates { Template }

// A field with all that's nested under it, or a whole template. `shape` identifies the template,
// and `template` is its text.
pub data Part { template: Text, shape: Text, field: Text }

pub Part is store.Row {
  version = 2
  fn upgrade(take old: PartV1) -> Part {
    Part { template: old.template, shape: old.shape, field: fields.without_wildcards(old.field) }
  }
}

// Its field was saved with any final wildcards.
data PartV1 { template: Text, shape: Text, field: Text }
pub PartV1 is store.Row

pub fn Part.whole(template: Template) -> Part {
  Part { template: template.text, shape: template.shape(), field: fields.whole }
}

pub fn Part.covers(self, shape: Str, field: Str) -> Bool {
  @shape == shape and fields.covers(@field, field)
}

// Whether this part is, contains or is nested under that field.
pub fn Part.overlaps(self, shape: Str, field: Str) -> Bool {
  @shape == shape and (fields.covers(@field, field) or fields.covers(field, @field))
}

// Whether a report on this part needs that field, which overlaps it or may be an item of a list
// that does.
pub fn Part.concerns(self, shape: Str, field: Str) -> Bool {
  @overlaps(shape, field)
    or (fields.possible_list(field) is some(outer) and @overlaps(shape, outer))
}

pub data Target { part: Part, replacement: Part? }

pub type RemovalDate = Date where 2000 <= it.year <= 2099, "must be from 2000-01-01 to 2099-12-31"

// Partners know nothing of a retirement until it's announced.
pub data Retirement { targets: List<Target>, is_announced: Bool, removal_date: RemovalDate? = none }

// Returns the position of a target whose replacement is being retired too. That includes one that
// contains its own target, since calls to the old field would then count as progress.
pub fn find_bad_replacement(targets: [Target]) -> Size? {
  targets.find_where(target => {
    new = target.replacement else return false
    target.part.overlaps(new.shape, new.field)
      or targets.any(other => other.part.covers(new.shape, new.field))
  })
}
