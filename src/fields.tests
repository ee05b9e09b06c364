test "a list's items share their fields" {
  text = each("lines.amount", "lines[].amount", "lines[12].amount", "lines[*][0].amount")
  expect parse(text) == "lines.amount"
}

expect parse("filter[status]") == "filter.status"
expect parse("[0].id") == "id"
expect parse("boxes.7") == "boxes.7"

table Word | text: Str {
  plain    | "contact"
  accented | "é"
  marked   | "@type-2"
}

// The ways to write the next one or two levels of a field.
type Step = dotted(Word) | bracketed(Word) | both_bracketed(Word, Word) | position(u8) | any_item

test "a field is accepted as its names, however its levels are written" (
  first: Word,
  steps: [Step; 7],
) {
  var text = Text(first.text), names: List<Str> = [first.text]
  for step in steps {
    (written, words): (Text, List<Word>) = match step {
      :dotted(word) => (".{word.text}", [word])
      :bracketed(word) => ("[{word.text}]", [word])
      :both_bracketed(outer, inner) => ("[{outer.text}.{inner.text}]", [outer, inner])
      :position(number) => ("[{number}]", [])
      :any_item => ("[]", [])
    }

    text.add(written)
    for word in words { names.push(word.text) }
    expect parse(text) == names.join(".")
  }
}

test "a malformed field is refused" {
  expect parse(each("", ".", "a.", ".a", "a..b", "a[", "a]", "a[0]b", "[]", "a\nb")) is none
}

test "so is one whose brackets have a stray dot, or aren't closed" {
  expect parse(each("a[.]", "a[.b]", "a[b.]", "a[b..c]", "a[b.c", "a[b.c[d]]")) is none
}

expect parse("a".repeat(500)) is not none and parse("a".repeat(501)) is none
expect parse("a" + ".a".repeat(15)) is not none and parse("a" + ".a".repeat(16)) is none
expect parse("a[a" + ".a".repeat(15) + "]") is none

test "a parsed field parses to itself" (text: Text) {
  if parse(text) is some(field) { expect parse(field) == field }
}

expect possible_list("a.b.10") == "a.b" and possible_list("a.*") == "a" and possible_list("7") == ""

test "only a last name that's * or all digits may be an item" {
  expect possible_list(each("", "a", "a0", "a.0a", "a.é0", "a.-1", "a.b*", "a.0.b")) is none
}

expect without_wildcards("a.*.b.*.*") == "a.*.b" and without_wildcards("*.*") == ""
expect without_wildcards("a.b*") == "a.b*" and without_wildcards("a.0") == "a.0"

expect covers("contact", "contact.address.city")
expect not covers("contact", "contacts") and not covers("contact", "contact_id")
expect not covers("contact.name", "contact")
expect lineage("a.b.c") == ["a.b.c", "a.b", "a", ""]

test "a field's lineage is just what covers it" {
  some_fields = ["", "a", "ab", "a.b", "a.bc", "a.b.c", "b", "é.é"]
  for outer in some_fields {
    for inner in some_fields { expect lineage(inner).has(outer) == covers(outer, inner) }
  }
}

expect step_toward("", "a.b") == "a" and step_toward("a", "a.bc.d") == "a.bc"
expect step_toward("a", "a.b") == "a.b"
