# Who Still Uses This

An HTTP service that totals which interface fields marketplace apps use, and predicts who would be
affected by retiring any set of them. The gateway reports calls, staff propose retirements, and each
partner follows its own move to the replacements, and signs its apps off when they're ready.

## Running it

    stet build
    export STAFF=$(openssl rand -hex 16) GATEWAY=$(openssl rand -hex 16)
    STAFF_TOKENS=sam:$STAFF GATEWAY_TOKENS=edge:$GATEWAY tmp/main &

Each of those settings is a list of `name:token` pairs, separated by commas. The server listens on
`HOST` and `PORT` (127.0.0.1:8080), and saves its data in the folder `DATA` (data).

    as() { curl -s -H "Authorization: Bearer $1" "127.0.0.1:8080$2" "${@:3}"; echo; }

    as $STAFF /templates --json '{"template": "/invoices/{id}"}'
    as $STAFF /templates --json '{"template": "/contacts/{id}"}'
    as $GATEWAY /calls -H 'Idempotency-Key: batch-1' --json '{"calls": [{"app": "billy",
      "customer": "ann", "path": "/invoices/7", "fields": ["total", "contact.address.city"]}]}'
    as $STAFF /usage

    as $STAFF /retirements/inline-contacts -X PUT --json '{"announced": true,
      "removal_date": "2027-03-01", "targets": [
      {"template": "/invoices/{id}", "field": "contact", "replacement": {"template": "/contacts/{id}"}}]}'

    as $STAFF /partners/acme -X PUT --json '{"apps": ["billy"]}'
    KEY=$(as $STAFF /partners/acme/key -X POST | cut -d'"' -f8)
    as $KEY /progress
    as $KEY /retirements/inline-contacts/sign-offs/billy -X PUT --json '{"since": "2026-11-08"}'

## Routes

| Who | Route | What it does |
|-|-|-|
| Gateway | `POST /calls` | Records a batch, whole or not at all. A call may have an RFC 3339 `at`, which is how to load history. A retry within a day, under the same gateway name and `Idempotency-Key`, isn't counted again |
| Staff | `POST /templates`, `GET /templates` | Adds or lists path templates |
| Staff | `GET /usage?template=&app=` | The usage tree. Both filters are optional |
| Staff | `GET /unmatched` | The 200 busiest paths that match no template. Their calls count as soon as one is added |
| Staff | `PUT`, `GET`, `DELETE /retirements/:name`, `GET /retirements` | Saves a proposal and reports its impact and readiness, reports those again as of today, withdraws it, or lists them. Without a `field`, a target or a replacement is the whole template. `removal_date` is optional |
| Staff | `PUT`, `DELETE /partners/:name`, `GET /partners` | Sets a partner's apps, removes the partner, or lists them |
| Staff | `POST /partners/:name/key` | Issues the partner's key, and revokes its last one |
| Staff | `GET /partners/:name/progress` | What that partner sees |
| Partner | `GET /progress` | Its own progress with each retirement that's `announced` |
| Staff, or the app's partner | `PUT`, `DELETE /retirements/:name/sign-offs/:app` | Signs an app off for a retirement that's `announced`, or withdraws that |
| Anyone | `GET /healthz` | Whether the server is up |

## Reading a report

A `status` is `active` if there was a use in the last 100 days, `expected` if a habit still awaits
one, and otherwise `abandoned` or `never_used`. An app or a customer is **affected** if its use of
something being retired is active or expected. A customer's habit counts even if it moved from one
app to another, though that makes neither app affected.

As a target or a replacement, `contact.*` is `contact`, and `*` is the whole template. Replies show them
so, even in retirements that an earlier version saved, and its sign-offs count the same way.

| Habit | Uses needed | Days apart | With a silence between them of | Awaited past `next_expected` for |
|-|-|-|-|-|
| monthly | 3 | 30 ± 7 | 15 days | 7 days |
| quarterly | 3 | 91 ± 21 | 40 days | 45 days |
| yearly | 2 | 365 ± 45 | 150 days | 45 days |

Before you retire something, also look at what the prediction can't be sure of:
- `lapsed_apps` have gone quiet. One may have a yearly job that has been seen only once.
- `apps_using_parents` name a field such as `contact` whole, and you're retiring a part of it. An app
  is listed while those calls, taken alone, are active or expected. `contact.*` names `contact` whole
  too, and `*` names whole a parent of every field of its template. A call's field also names whole what
  comes before any of its names that's `*` or all digits, so `lines.0.amount` names `lines`.
- `unmatched_calls` belong to no template yet.
- `earlier_calls_counted_under` names broader templates that had calls before a target's was added.
  Those calls aren't counted for the target.
- `apps_under_broader_templates` would be affected today by retiring such a template whole, going
  only by the calls that it had counted by then. Calls that arrive later change nothing, whatever
  their `at`. It also has each app that isn't affected by a target, but would be if those calls of one
  broader template had been the target's template's too. That finds a habit whose template was added
  between two runs.

That last list still misses a habit:
- whose earlier runs were counted by two different broader templates, if neither has enough of them;
- whose silence is filled by the app's calls to the broader template's other paths, for the same
  customer and field, since nothing tells those from the job's;
- of naming a target's parent whole, or of a customer who changed apps, if it's split between a broader
  template and the target's.

**Only a position in brackets gets an exact answer,** as in `lines[0].amount`. Nothing tells whether the
0 in `lines.0.amount` is a position or a key, so that call keeps its spelling and doesn't count for
`lines.amount`. Its app is only warned of, and for any part of `lines`. A target that's written
`lines.0.amount` or `lines.*.amount` is just the field of that spelling.

Both lists of apps are sorted. An app is listed whether or not it's also affected, and being listed
changes no count or stage.

In a partner's progress, each app and customer that ever used a target is `not_started` (it uses
only that), `started` (both), `moved` (only the replacement) or `stopped` (neither). Each retirement
also has `apps_using_parents` and `apps_under_broader_templates`, with the partner's own apps alone.
`is_done` is true just when no app or customer remains, and both lists are empty.

### Dates and deadlines

A retirement may have a `removal_date`, past or future, from 2000-01-01 to 2099-12-31. A `PUT` without
one clears it. It's shown in the report's `proposal`, in `GET /retirements` and in a partner's progress.

Retirements can overlap, so each target in an `impact` or a partner's progress has a `deadline`, the
first day on which it goes. Say that `fax` retires `contact.fax`, with `"removal_date": "2027-06-01"`.
The example above takes all of `contact` before that, so the target in `fax` has:

    "deadline": {"date": "2027-03-01", "retirement": "inline-contacts"}

That's the earliest date among the retirements that have the target, or one that it's nested under. A
whole template contains all its fields. Retiring only a part of the target doesn't count, nor does
naming it as a replacement. A tie goes to the target's own retirement, and then to the name that sorts
first. If none of them has a date, `deadline` is left out. It's worked out for each reply.

**A partner's deadlines count only the retirements that are announced,** while staff's count them all.
So a draft can give staff an earlier deadline than partners have been told.

A date only informs. Even one that has passed changes no status, stage, warning, sign-off, readiness or
`is_done`. Retirements that an earlier version saved have no date, and that version can't open the data
once a date has been saved.

### Sign-offs and readiness

An app that has switched over stays affected for 100 days, or about 410 with a yearly habit. So a
partner can sign it off, with the first day on which it needs none of the targets. That's `since`, a
date from 2000-01-01 to tomorrow. The reply is the sign-off's row, in which `last_used` is the app's
last use of any of today's targets, or null:

    {"app": "billy", "since": "2026-11-08", "state": "holds", "last_used": "2026-11-07"}

**A sign-off is the partner's word.** It's checked only against the calls that have arrived, so a job
that hasn't run since may still break. Its `state` is worked out for each reply, as the first that fits:

| State | When |
|-|-|
| `outdated` | A target was neither a target at signing, nor nested under one. Replacements don't matter |
| `broken` | The app has a call that counts for a target, dated on or after `since`. Naming a parent whole doesn't count, nor does a call under a broader template |
| `waiting` | Today is less than 7 days after `since` |
| `holds` | Otherwise. Only this **clears** the app |

Signing again replaces the sign-off. It stays with its app when that changes partners, and outlasts
any edit of the retirement, but is removed when that's withdrawn. For an unannounced retirement, or an
app that isn't the partner's, the reply is the 404 for a retirement that doesn't exist.

Sign-offs change nothing in a report but its `readiness`, whose lists are sorted:
- `sign_offs` has the rows.
- `outstanding_apps` are the uncleared apps that are affected, or are in either list of warnings.
- `outstanding_customers` has each customer whose use of a retired field is active or expected through
  one uncleared app, or through all its apps together, ignoring its calls of that field that are dated
  after the last one by an uncleared app. `outstanding_customer_count` counts them.
- `is_ready` is true just when no app or customer is outstanding.

Each retirement in a partner's progress has a `readiness` too, from its own apps' calls and sign-offs
alone, and without the customers' names.

### Data from before these warnings

Data that an earlier version saved still opens, though that version can't open it again afterward.
Where it can't tell whether to give a warning, the warning is given:
- It only says that `contact` was named whole at some time. So on a day when a part of `contact` was
  used, it may or may not have been named whole too.
- It doesn't say which of a broader template's calls came before a narrower one was added, so any of
  them may have. Staff's list leaves out a template that had no calls from any app by then. A
  partner's can't, since that would tell it of other apps' calls, so it may have more apps.

An app is listed if any reading of that data would list it. Unless later calls carry on a habit that
it may have begun, the doubt ends within a year and 45 days of its last call.

## What's proved, and what's only tested

The proofs show that reports follow the rules above. An app can still break if those rules miss its
use, and NOTES.md and REVIEWS.md say when they do. The proofs trust the store's library, and don't show
that a request finishes within its limits of time and memory.

A **tally** is what's stored of one customer's use of one field through one app: how many calls there
were, and on which days.

**Proved, from a request to the stored tallies:**
- A batch that passes its checks keeps every call and field that was sent. Recording it adds each
  call's day and count to the tallies of its template, its fields and their parents, and to no
  other.
- A path is given the most specific template that it fits, whenever there is one.
- No route removes a tally, lowers its count, drops one of its days, or changes or removes a
  template. None leaves a sign-off without its retirement. Those are checked on every change too.
- A proposal that passes its checks keeps its `removal_date` and every target, and is announced only if
  staff said so. No target that it keeps ends in a wildcard, and each covers the field that was sent.

**Proved, from the stored tallies to a report:**
- A report starts from just the tallies that it's about, each once and with all its days. That
  includes calls that came before their template, unless a broader one matched them at the time.
  Those stay with the broader one, so a habit that's split between the two isn't counted. The warning
  of one is only tested.
- The habits that are found are just those in the days, as src/habits.stet defines them. Each status
  in an impact, the tree or a partner's progress is the one that those days give, counting habits in
  one customer's use of one app or of all its apps, in an app's use, and in everyone's.
- So nothing is called abandoned until the next use that each of its habits expects has passed. After
  any three quarterly runs in a row, with 40 quiet days before the second and the third, a job is in use
  for at least 134 more days.
- Whether something is in use doesn't depend on any day from 830 or more days ago. So a tally needn't
  remember which templates there were when such a day's calls came.
- A retired field includes what's nested under it at any depth, and nothing that's only spelled like
  it.
- An impact lists just the apps and customers that are affected, and just the apps that have lapsed.
  Each is listed once, and `app_count` and `customer_count` are the sizes of their lists. A customer
  whose own calls show an awaited habit is there, whichever apps made them.
- Each app, target and node of the tree counts just the distinct customers who still use it. Each
  target and node lists just the apps that do, and each field that has been used has a node.
- A partner is shown each announced retirement and no other, with just its remaining apps, the number
  of distinct customers who remain and each app's stage. It's told that it's done just when no app or
  customer remains, and both of its lists of warnings are empty.
- Staff see one row for each stored sign-off, and a partner sees those of its own apps. A row's
  state is the one that the table above gives for the stored calls, whenever they arrived. So an app
  is never cleared for a target that its stored sign-off doesn't cover, or that it has called since.
- A readiness lists just the outstanding apps, and counts each outstanding customer once. Staff also get
  those customers' names. `is_ready` is true just when no app or customer is outstanding, so it hides no
  customer who still uses a target through an uncleared app.
- Each target's deadline is the one that the rule above gives, so it's never later than its own
  retirement's date. Staff's go by the proposal that's reported and every other stored retirement, and
  a partner's by just the announced ones. A partner is shown each announced one's `removal_date`.
- A partner's progress, with its lists, readiness and deadlines, is the same, byte for byte, whatever
  calls and sign-offs are stored for other apps, and whatever proposals are unannounced. That says
  nothing of how long it takes. It also starts from what's stored for the partner's own apps, and it isn't
  proved that the records behind their warnings are saved without regard to other apps' calls.

**Who is in the two lists of warnings is only tested.** The proofs of `is_done`, `outstanding_apps` and
`is_ready` take those lists as given.

**Only checked on every change:** an app has at most one partner, and there are at most 5,000 templates.
A partner changes nothing but its own apps' sign-offs for announced retirements. That check and the
routes use the same function to tell whose app it is, and that function is only tested.

**Only tested:**
- That each route passes the right caller, filter and date to the proved code, and saves or sends
  what that returns. Tests also compare all that a partner is sent, with and without a rival's
  calls, its sign-off or a draft.
- That a sign-off is saved with the date that was sent and the targets of the time, and which get 404.
  That sign-offs change nothing but readiness, and the dates in their rows, are tested on drawn data.
- That a `removal_date` is refused outside its range, and is shown in `proposal` and the list. That it
  changes nothing else, warnings included, is tested on drawn data.
- The other dates that a report shows, the tree's `calls`, and how many customers are at each stage.
  These are compared with a plain model, whose habits are quarterly or yearly.
- The numbers for monthly and yearly habits, which the claims take from the same table as the code,
  and that a quarterly habit is awaited for no longer than 45 days.
- Who is in `apps_using_parents` and `apps_under_broader_templates`, and that a partner's lists have
  each of its apps that staff's have. That includes recording which calls named a field whole, and
  which came before a template. Both lists are compared with plain models. Drawn jobs are also tried
  with their template added between any two runs, and drawn fields with their positions in dots.
- That old data opens and gives its warnings. Earlier versions wrote the stores in test/old_data,
  test/undated_data and test/layered_data.
- That a replacement loses its final wildcards, and that saved retirements and sign-offs lose theirs.
  That those wildcards change nothing in a reply is tested on drawn data.
- How much a tally grows as templates are added, and the times and sizes below.
- `unmatched_calls`, `earlier_calls_counted_under`, the order of lists, and which replacements are
  saved or refused.
- The spelling of paths, templates, fields and dates. The claims call the same functions for these
  as the code does.
- Who may call each route, and that valid requests are accepted.
- That accepted calls and sign-offs outlast crashes and disk faults, and that retried calls aren't
  counted twice.

## Limits and sizes

| What | At most |
|-|-|
| A batch | 1,000 calls, 2 MB, and 20,000 fields, counting each call's parent fields and its template |
| A call's path | 2,000 bytes before its query |
| A call's `at` | An hour from now, and no earlier than the year 2000 |
| A field | 500 bytes and 16 levels |
| The name of an app, a customer, a partner or a retirement | 200 bytes |
| Templates | 5,000, each of 2,000 bytes and 64 segments |
| A proposal | 200 targets |
| A partner | 1,000 apps |
| Requests open at once | 8 for a member of staff or a partner, and 512 for a gateway |
| A report | 2 GB of memory, 60 s of CPU time and 120 s in all |

A gateway may send any number of batches, and each idempotency key takes up to 500 bytes of memory
for a day.

The server keeps a tally in memory for each template, field, app and customer, and for good. A path
that matches no template has tallies of its own, so add templates before sending much traffic.
With 1.8 million tallies, a full batch took 0.3 s at most, and a report on all of them took 5 to 19 s,
in about 1.6 GB. Eight such reports at once took about 10 GB. test/load.py runs a tenth of that. A
report's 2 GB was enough for 3.6 million tallies of one template, all of them retired, but not for
4 million. A partner's progress needs more, and may not fit at 3.6 million.

A tally grows by 4 bytes for the first new day that it's used on after each narrower template, by up
to 8 for a backdated day, and by 3.4 KB at most.
With 300,000 tallies and a template added on each of 70 days, a report took under 2 s
and the server 0.4 GB, against 0.3 GB with the templates first. Batches took twice as long, as they
did for 20,000 tallies and 130 days, which test/templates_over_time.py runs. With 900 templates between
backdated days, and days since 2000, a full batch took 1 to 4 s. Data that the last version saved
takes up to twice as long to open as it did, until the store next rewrites its files.

A report also reads the tallies of any template that's broader than a target's. For 200 targets under
one with 1.8 million, it took about 5 s. test/late_templates.py runs a small case of that.

A partner's progress reads a replacement once for each retirement that has it. With 200 targets that
share one of 1.8 million tallies, it took 5 s, against 4 s for one target. test/shared_replacements.py
runs a tenth of that.

A report copies every dated retirement, to work out its deadlines. With 500 of the largest that are
allowed, at 1 MB each, it took 0.6 s, and a partner's progress took 6 s. test/many_retirements.py runs
a fifth of that.

Signing reads the app's own tallies, under a report's limits, and took 3 s for an app with 1.8 million.
Each sign-off keeps a copy of the targets. That's about 25 KB for 200 short ones, and 1 MB for the
longest that are allowed. With 100,000 sign-offs of 200 targets, a report took 16 s, and withdrawing
the retirement held up other writers for under 2 s. slow/many_sign_offs.py runs that.
