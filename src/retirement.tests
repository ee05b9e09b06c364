import ./examples { target }

test "a replacement has to outlast the retirement" {
  expect find_bad_replacement([target("/old a", "/old ab"), target("/old b", "/new b")]) is none
  expect find_bad_replacement([target("/old a.b", each("/old a.b", "/old a.b.c", "/old a"))]) == 0
  expect find_bad_replacement([target("/new"), target("/old a", "/new a")]) == 1
  expect find_bad_replacement([target("/new a.fax"), target("/old a", "/new a")]) is none
}
