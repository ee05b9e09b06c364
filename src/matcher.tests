fn template(text: Str) -> Template { Template.parse(text) else panic("that's a template") }

fn matched(texts: [Str], path: Str) -> Text? {
  shape = try Matcher.of(texts.map(text => template(text))).shape_for(path)
  copy try texts.first_where(text => template(text).shape() == shape)
}

test "a path matches however it's spelled" {
  path = each("/invoices/7", "/invoices/7/", "//invoices//7", "/invoices/7?a=/b", "/%69nvoices/7#x")
  expect matched([`/invoices/{id}`], path) == `/invoices/{id}`
}

test "a parameter is exactly one segment" {
  expect matched([`/invoices/{id}`], each("/invoices", "/invoices/7/lines", "/Invoices/7")) is none
  expect matched([`/invoices/{id}`], each("/invoices/a%2Fb", "/invoices/100%")) is not none
}

test "the earliest literal wins, whatever order the templates are in" {
  var texts: List<Str> = [`/{kind}/summary`, `/invoices/{id}`, `/{kind}/{id}`, "/bills/summary"]
  if each(false, true) { texts.reverse() }
  expect matched(texts, "/invoices/summary") == `/invoices/{id}`
  expect matched(texts, "/bills/summary") == "/bills/summary"
  expect matched(texts, "/quotes/summary") == `/{kind}/summary`
  expect matched(texts, "/quotes/7") == `/{kind}/{id}`
}

test "a literal that leads nowhere gives way to a parameter" {
  expect matched(["/a/b/c", `/a/{id}/d`], "/a/b/d") == `/a/{id}/d`
}

test "the shortest and the longest templates match" {
  text = each(Text("/"), "/a".repeat(64))
  expect matched(["/a", text], text) == text
}
