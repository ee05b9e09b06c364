// The route by which a partner sees its own progress, and the one by which staff see the same.
import error
import json { Json }
import server/http { Request, Response, Staff }
import server/verbs { Verbs }
import ./access { SignedInPartner }
import ./days
import ./progress { Progress }
import ./reports
import ./state { database, Name }

pub fn add_routes(edit router: http.Router<Text>) {
  router.with(reports.options, group => {
    group.read("GET /progress", show_own)
    group.read("GET /partners/:name/progress", show_to_staff)
  })
}

fn show_own(partner: SignedInPartner, request: Request) -> Response { show(request, partner.name) }

fn show_to_staff(_: Staff<Text>, request: Request, name: Name) -> Response { show(request, name) }

data PartnerProgress is Json { partner: Text, retirements: List<Progress> }

fn show(request: Request, name: Str) -> Response {
  today = days.today()
  body = database.read(request, state => {
    retirements = progress.of_partner(state, error.found(state.partners.get(name)), today)
    json.encode(PartnerProgress { partner: name, retirements })
  })

  http.json(200, body)
}
