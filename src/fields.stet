// Fields, written as names joined by dots, such as contact.address.city. The empty field stands for
// a whole template, so every field is nested under it.
import error

pub const whole = ""

const max_size = 500
const max_depth = 16

// Returns a field in its one spelling, or none if it's malformed or over the limits. A list's items
// share their fields, so lines[0].amount and lines[].amount are lines.amount. Anything else in
// brackets is a field, so filter[status] is filter.status, and filter[a.b] is filter.a.b.
pub fn parse(text: Str) -> Text? {
  if text.size > max_size or text.chars.any(char => char.is_unsafe_to_print()) { return none }
  var names = List<Str>()
  for part in split_outside_brackets(text) {
    if part.is_empty() { return none }
    for at, piece in part.split('[').list() {
      name = if at == 0 { piece } else { try piece.strip_suffix("]") }
      if name.has(']') { return none }
      is_position = at > 0 and (name == "*" or name.bytes.all(byte => byte.is_digit()))
      if name.is_empty() or is_position { continue }
      for level in name.split('.') {
        if level.is_empty() { return none }
        names.push(level)
      }
    }
  }

  if 1 <= names.size <= max_depth { names.join(".") } else { none }
}

// Splits at each dot that isn't in brackets.
fn split_outside_brackets(text: Str) -> List<Str> {
  var parts = List<Str>(), start = 0, is_bracketed = false
  for at, byte in text.bytes {
    if byte is '[' | ']' { is_bracketed = byte == '[' }
    if byte == '.' and not is_bracketed {
      parts.push(text[start..at])
      start = at + 1
    }
  }

  parts.push(text[start..])
  parts
}

// Parses a field from a request, or fails with a 400 about the input at `place`.
pub fn check(place: Str, text: Str) -> Text {
  claim if succeeds { parse(text) == result }

  error.check_field(
    place,
    parse(text),
    "needs names such as lines.amount, of at most 500 bytes and 16 levels",
  )
}

// Whether `inner` is `outer` or is nested under it.
pub fn covers(outer: Str, inner: Str) -> Bool {
  claim result == (outer == "" or inner == outer or inner.bytes.starts_with(outer.bytes + ['.']))

  outer == whole or inner == outer or (inner.starts_with(outer) and inner.get(outer.size) == '.')
}

// What's nested under a nested field is covered too, however deep it is.
pub proof fn covers_every_depth(outer: Str, middle: Str, inner: Str) {
  require covers(outer, middle), covers(middle, inner)
  claim covers(outer, inner)
}

// The field that this one is directly under.
pub fn parent(field: Str) -> Str? {
  if field == whole { return none }
  field[..field.find_last('.') else 0]
}

// The field that a wildcard stands for, as `contact.*` does for `contact`, and `*` for the
// template.
pub fn wildcard_parent(field: Str) -> Str? {
  if field == "*" { whole } else { field.strip_suffix(".*") }
}

// The list that this field may be an item of, as `lines.0` and `lines.*` may be of `lines`. Its
// last name may be a key instead, and nothing tells which.
pub fn possible_list(field: Str) -> Str? {
  start = (field.bytes.find_last_where(byte => not byte.is_digit()) else -1) + 1
  if start == field.size { return wildcard_parent(field) }
  if start == 0 { whole } else { field[..start].strip_suffix(".") }
}

// The field that a target or a replacement means, as `contact.*` and `contact.*.*` mean `contact`.
pub fn without_wildcards(field: Str) -> Str {
  claim covers(result, field) and wildcard_parent(result) is none
  claim if wildcard_parent(field) is none { result == field }

  var left = field
  while wildcard_parent(left) is some(outer) { left = outer }

  left
}

pub spec fn is_directly_under(child: Str, outer: Str) -> Bool {
  start = if outer == "" { 0 } else { outer.size + 1 }
  child != outer and covers(outer, child) and every at in start..child.size { child[at] != '.' }
}

// A field is under at most one of the fields that are directly under `outer`.
pub proof fn siblings_are_apart(outer: Str) {
  claim every one: Text, other: Text, inner: Text {
    if is_directly_under(one, outer)
        and is_directly_under(other, outer)
        and covers(one, inner)
        and covers(other, inner) {
      one == other
    }
  }

  claim every child: Text {
    if is_directly_under(child, outer) { not covers(child, outer) }
  }
}

// The field directly under `outer` that leads to `inner`, which is nested under it.
pub fn step_toward(outer: Str, inner: Str) -> Str {
  require outer != inner and covers(outer, inner) and not inner.starts_with(".")
  claim is_directly_under(result, outer) and covers(result, inner)

  start = if outer == whole { 0 } else { outer.size + 1 }
  inner[..start + inner[start..].find_or_end('.')]
}

// The field itself and all that it's nested under, ending with the whole template.
pub fn lineage(field: Str) -> List<Text> {
  claim result.first() == field
  claim every outer: Text { result.has(outer) == covers(outer, field) }

  var found: List<Text> = [field], current = field
  while parent(current) is some(outer) {
    invariant covers(current, field)
    invariant every other: Text {
      found.has(other) == (covers(other, field) and other.size >= current.size)
    }

    found.push(outer)
    current = outer
  }

  found
}
