fn template(text: Str) -> Template { Template.parse(text) else panic("that's a template") }

fn matched(texts: [Str], path: Str) -> Text? {
  copy texts[try best_match(texts.map(text => template(text)), segments_of(path))]
}

expect template("/invoices/\{id}/").shape() == template("/invoices/\{number}").shape()
expect template("/").shape() == "/"

test "a template in another notation is refused" {
  text = each("", "invoices", "/a/:id", "/a/*", `/a/{}`, `/a/{id}.pdf`, `/a/{id`, "/a?b=1", "/a\n")
  expect Template.parse(text) is none
}

test "a path matches however it's spelled" {
  path = each("/invoices/7", "/invoices/7/", "//invoices//7", "/invoices/7?a=/b", "/%69nvoices/7#x")
  expect matched([`/invoices/{id}`], path) == `/invoices/{id}`
}

test "a parameter is exactly one segment" {
  expect matched([`/invoices/{id}`], each("/invoices", "/invoices/7/lines", "/Invoices/7")) is none
  expect matched([`/invoices/{id}`], each("/invoices/a%2Fb", "/invoices/100%")) is not none
}

test "the earliest literal wins, whatever order the templates are in" {
  var texts: List<Str> = [`/{kind}/summary`, `/invoices/{id}`, `/{kind}/{id}`, "/bills/summary"]
  if each(false, true) { texts.reverse() }
  expect matched(texts, "/invoices/summary") == `/invoices/{id}`
  expect matched(texts, "/bills/summary") == "/bills/summary"
  expect matched(texts, "/quotes/summary") == `/{kind}/summary`
  expect matched(texts, "/quotes/7") == `/{kind}/{id}`
}

test "a template takes paths only from a less specific one that it overlaps" {
  summary = template(`/{kind}/summary`)
  expect summary.takes_paths_from(template(`/{kind}/{id}`))
  expect template(`/bills/{id}`).takes_paths_from(summary)
  expect not summary.takes_paths_from(template(each(`/bills/{id}`, `/{kind}/total`, `/{kind}`)))
}
