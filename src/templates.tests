fn template(text: Str) -> Template { Template.parse(text) else panic("that's a template") }

expect template("/invoices/\{id}/").shape() == template("/invoices/\{number}").shape()
expect template("/").shape() == "/"

test "a template in another notation is refused" {
  text = each("", "invoices", "/a/:id", "/a/*", `/a/{}`, `/a/{id}.pdf`, `/a/{id`, "/a?b=1", "/a\n")
  expect Template.parse(text) is none
}

test "a template takes paths only from a less specific one that it overlaps" {
  summary = template(`/{kind}/summary`)
  expect summary.takes_paths_from(template(`/{kind}/{id}`))
  expect template(`/bills/{id}`).takes_paths_from(summary)
  expect not summary.takes_paths_from(template(each(`/bills/{id}`, `/{kind}/total`, `/{kind}`)))
}
