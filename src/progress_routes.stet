// The route by which a partner sees its own progress, and the one by which staff see the same.
import error
import server/http { Request, Response, Staff }
import server/verbs { Verbs }
import ./access { SignedInPartner }
import ./days
import ./progress
import ./reports
import ./state { database, Name }

pub fn add_routes(edit router: http.Router<Text>) {
  router.with(reports.options, group => {
    group.read("GET /progress", show_own)
    group.read("GET /partners/:name/progress", show_to_staff)
  })
}

fn show_own(partner: SignedInPartner, request: Request) -> Response { show(request, partner.name) }

fn show_to_staff(_: Staff<Text>, request: Request, name: Name) -> Response { show(request, name) }

fn show(request: Request, name: Str) -> Response {
  today = days.today()
  http.json(200, database.read(request, state => error.found(progress.reply(state, name, today))))
}
