// The routes by which staff look at usage.
import error
import json { Json }
import server/http { Request, Response, Staff }
import server/verbs { Verbs }
import ./days
import ./reports
import ./state { database, Name }
import ./tree { Node }
import ./usage { Reader }

pub fn add_routes(edit router: http.Router<Text>) {
  router.with(reports.options, group => {
    group.read("GET /usage", show_tree)
    group.read("GET /unmatched", show_unmatched)
  })
}

data Filter is http.Query { template: Text?, app: Name? }
data TemplateUsage { template: Text, usage: Node }
data Tree is Json { templates: List<TemplateUsage> }

fn show_tree(_: Staff<Text>, request: Request, filter: Filter) -> Response {
  today = days.today()
  body = database.read(request, state => {
    wanted = match filter.template {
      some(text) => List.filled(1, error.found(state.find_template(text)))
      none => state.templates.all().values()
    }

    reader = Reader(state, if filter.app is some(app) { :only([app]) } else { :every_app })
    templates = wanted.map(template => {
      TemplateUsage {
        template: template.text,
        usage: tree.of_template(state, reader, template, today),
      }
    })

    json.encode_deep(Tree { templates }) catch _ { panic("a field has at most 16 levels") }
  })

  http.json(200, body)
}

data PathCalls { path: Text, calls: Int }
data Unmatched is Json { calls: Int, path_count: Int, busiest: List<PathCalls> }

// Paths have ids in them, so there may be very many. A sample shows which templates are missing.
const shown_paths = 200

fn show_unmatched(_: Staff<Text>, request: Request) -> Unmatched {
  database.read(request, state => {
    var paths = Reader(state, :every_app).unmatched.map((path, calls) => PathCalls { path, calls })
    paths.sort_by(row => (-row.calls, row.path[..]))
    Unmatched {
      calls: paths.sum(row => row.calls),
      path_count: paths.size,
      busiest: paths.first_items(shown_paths),
    }
  })
}
