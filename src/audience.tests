import ./examples { day, uses_in }

fn audience_on(date: Str, lines: [Str]) -> Audience { Audience.of(uses_in(lines), day(date)) }

test "a customer counts once across apps and fields, and not at all once they've stopped" {
  audience = audience_on("2026-06-01", [
    "b ann /old 2026-05-01 x y",
    "a ann /old 2026-05-02 x",
    "a bo /old 2026-01-01 x",
    "gone cy /old 2026-01-01 x",
  ])

  expect audience.apps == ["a", "b"] and audience.lapsed_apps == ["gone"]
  expect audience.customers == ["ann"]
}

// Another customer's calls fill the silence between Ann's.
test "a customer's habit counts even if the app's other calls hide it" {
  others = List.filled_by(12, month => "a bo /old 2025-{(month + 1).zero_pad(2)}-15 x")
  lines = others + ["a ann /old 2025-01-31 x", "a ann /old 2026-01-31 x"]
  audience = audience_on("2026-12-01", lines.map(line => line[..]))
  expect audience.outlook.status(day("2026-12-01")) == :expected
  expect audience.apps == ["a"] and audience.customers == ["ann"]
}

test "an app's habit counts even if it's for another customer each time" {
  audience = audience_on("2026-12-01", ["a ann /old 2025-01-31 x", "a bo /old 2026-01-31 x"])
  expect audience.apps == ["a"] and audience.customers.is_empty()
}

test "a field's habit counts even if it's through another app each time" {
  audience = audience_on("2026-12-01", ["a ann /old 2025-01-31 x", "b ann /old 2026-01-31 x"])
  expect audience.outlook.status(day("2026-12-01")) == :expected
}
