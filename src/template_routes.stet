// The routes by which staff list the interface's path templates.
import error
import json { Json }
import server/http { Created, Reply, Request, Response, Staff }
import server/verbs { Verbs }
import ./state { database, State }
import ./templates { Template }

pub fn add_routes(edit router: http.Router<Text>) {
  router.write("POST /templates", add)
  router.read("GET /templates", list)
}

data NewTemplate is Json { template: Text }
data AddedTemplate is Json { template: Text, earlier_calls_counted_under: List<Text> }

fn add(caller: Staff<Text>, request: Request, new: NewTemplate) -> Response {
  template = error.check_field(
    "template",
    Template.parse(new.template),
    `must be a path such as /invoices/{id}, of at most 2,000 bytes and 64 segments`,
  )

  database.write(request, caller, (state, _) => {
    if state.templates.has(template.shape()) { fail error.conflict(code: "template_exists") }
    state.templates.insert(template.shape(), template)
    broader = broader_with_calls(state, template)
    if not broader.is_empty() { state.counted_under.insert(template.shape(), broader) }
    Created(AddedTemplate { template: template.text, earlier_calls_counted_under: broader })
      .respond()
  })
}

fn broader_with_calls(state: State, template: Template) -> List<Text> {
  state.templates.all().values().filter_map(other => {
    is_broader = template.takes_paths_from(other) and state.usage.count_under(other.shape()) > 0
    if is_broader { copy other.text } else { none }
  })
}

data TemplateList is Json { templates: List<Text> }

fn list(_: Staff<Text>, request: Request) -> TemplateList {
  database.read(request, state => {
    TemplateList { templates: state.templates.all().map(row => copy row.value().text) }
  })
}
