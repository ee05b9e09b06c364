// Adding templates.
import tasks
import server/scenarios { anonymous, kill, start }
import ./helpers { add_template, invoices, post_batch, staff, total_calls, with_server }

with scenarios

test "staff add each template once, and it outlasts a crash" {
  with_server(() => {
    expect add_template(invoices).status() == 201
    expect add_template("/invoices/:id").status() == 400
    kill()
    start([])
    expect add_template(`/invoices/{number}`).status() == 409
    expect staff().get("/templates").json_at("templates") == `["/invoices/{id}"]`
    expect anonymous().get("/templates").status() == 401
  })
}

test "a template has at most 64 segments" {
  with_server(() => {
    expect add_template("/a".repeat(64)).status() == 201
    expect add_template("/a".repeat(65)).status() == 400
  })
}

test "no call is missed when its template is added at the same time" {
  with_server(() => {
    _ = simulate(only: [], () => {
      tasks.map_index(3, number => if number == 1 {
        add_template("/x")
      } else {
        post_batch(number)
      })
    })

    expect total_calls() == 4
  })
}
