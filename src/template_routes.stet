// The routes by which staff list the interface's path templates.
import error
import json { Json }
import server/http { Created, Reply, Request, Response, Staff }
import server/verbs { Verbs }
import ./state { database }
import ./templates { Template }

pub fn add_routes(edit router: http.Router<Text>) {
  router.write("POST /templates", add)
  router.read("GET /templates", list)
}

data NewTemplate is Json { template: Text }
data AddedTemplate is Json { template: Text, earlier_calls_counted_under: List<Text> }

fn add(caller: Staff<Text>, request: Request, new: NewTemplate) -> Response {
  template = error.check_field(
    "template",
    Template.parse(new.template),
    `must be a path such as /invoices/{id}, of at most 2,000 bytes and 64 segments`,
  )

  database.write(request, caller, (state, _) => {
    if state.templates.has(template.shape()) { fail error.conflict(code: "template_exists") }
    broader = state.add_template(template)
    Created(AddedTemplate { template: template.text, earlier_calls_counted_under: broader })
      .respond()
  })
}

data TemplateList is Json { templates: List<Text> }

fn list(_: Staff<Text>, request: Request) -> TemplateList {
  database.read(request, state => {
    TemplateList { templates: state.templates.all().map(row => copy row.value().text) }
  })
}
