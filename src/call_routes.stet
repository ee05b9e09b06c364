// The route by which the gateway reports calls.
import error
import json { Json }
import server/http { Request, Response }
import server/verbs { Verbs }
import ./access { Gateway }
import ./calls { Call }
import ./days
import ./fields
import ./state { database, Name }
import ./templates

// Other writers wait for a batch, so its size is limited.
const max_calls = 1000
const max_counted_fields = 20_000

// How far the gateway's clock may be ahead of ours.
const max_skew = 1h

// A batch rewrites each of its tallies. With the longest names, days since 2000 and an era for each
// that keeps one, those take about 10 KB each.
pub const max_saved_bytes = 256 << 20

pub fn add_routes(edit router: http.Router<Text>) {
  router.with(
    http.Options { cpu: 10s, memory: 4 * max_saved_bytes },
    group => group.write("POST /calls", record),
  )
}

data SentCall { app: Name, customer: Name, path: Text, fields: List<Text>, at: Moment? }
data Batch is Json { calls: List<SentCall> }
data Receipt is Json { recorded: Int, unmatched: Int }

// A batch is saved whole or not at all.
fn record(gateway: Gateway, request: Request, batch: Batch) -> Response {
  now = Clock.now()
  checked = request.compute(() => check_batch(batch, now))
  database.write(request, gateway.caller, (state, _) => {
    unmatched = calls.record(edit state, checked)
    http.json_of(200, Receipt { recorded: checked.size, unmatched })
  })
}

fn check_batch(batch: Batch, now: Moment) -> List<Call> {
  // An accepted batch has every call that was sent.
  claim if succeeds {
    result.size == batch.calls.size
      and every at, sent in batch.calls { is_as_sent(result[at], sent, now) }
  }

  if batch.calls.size > max_calls { fail too_large() }
  var checked = List<Call>(), counted_fields = 0
  for position, sent in batch.calls {
    call = check_call(sent, "calls[{position}]", now)
    counted_fields += call.counted_fields().size
    if counted_fields > max_counted_fields { fail too_large() }
    checked.push(call)
  }

  checked
}

spec fn is_as_sent(call: Call, sent: SentCall, now: Moment) -> Bool {
  opaque
  call.app == sent.app
    and call.customer == sent.customer
    and call.path == templates.without_query(sent.path)
    and days.day_of(sent.at else now) == call.day
    and call.fields.size == sent.fields.size
    and every at, text in sent.fields { fields.parse(text) == call.fields[at] }
}

fn too_large() -> error.Error {
  error.new(
    413,
    "A batch may have {max_calls} calls and {max_counted_fields} fields, counting their parents.",
    code: "batch_too_large",
  )
}

// `place` is where the call is in the request, for errors.
fn check_call(sent: SentCall, place: Str, now: Moment) -> Call {
  claim if succeeds { is_as_sent(result, sent, now) }

  // A query may have secrets, so it's never saved.
  path = templates.without_query(sent.path)
  is_path = path.starts_with("/") and path.size <= templates.max_path_size
  at = sent.at else now
  Call {
    app: sent.app,
    customer: sent.customer,
    path: error.check_field(
      "{place}.path",
      if is_path { some(path) } else { none },
      "must start with a slash, and have at most 2,000 bytes before its query",
    ),
    day: error.check_field(
      "{place}.at",
      if at <= now + max_skew { days.day_of(at) } else { none },
      "must be between the year 2000 and now",
    ),
    fields: sent.fields.map(text => fields.check("{place}.fields", text)),
  }
}
