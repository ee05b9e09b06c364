# Who Still Uses This

This HTTP service tells an accounting platform who would be affected if it retired parts of its
programming interface. The platform's gateway reports which fields each app uses for each customer. Staff
propose a retirement, and get the apps and customers that still use it, including those whose monthly,
quarterly or yearly job hasn't come round again. Each partner follows its own move to the replacements,
and signs its apps off when they're ready.

Before you act on a report, read [When an all-clear can be wrong](#when-an-all-clear-can-be-wrong).

## Running it

Run these commands in one bash shell. They need curl, openssl and GNU date. First build the server, and
start it on an empty folder:

```sh
stet build
STAFF=$(openssl rand -hex 16) GATEWAY=$(openssl rand -hex 16)
DATA=$(mktemp -d) STAFF_TOKENS=sam:$STAFF GATEWAY_TOKENS=edge:$GATEWAY tmp/main &
curl -s --retry 5 --retry-connrefused 127.0.0.1:8080/healthz

as() { curl -s -H "Authorization: Bearer $1" "127.0.0.1:8080$2" "${@:3}"; echo; }
ago() { date -u -d "$1 days ago" +%F; }
```

Staff add the path templates, and the gateway reports two calls. The app billy used part of an invoice's
`contact` 30 days ago, and ledger uses only its `total`.

```sh
as $STAFF /templates --json '{"template": "/invoices/{id}"}'
as $STAFF /templates --json '{"template": "/contacts/{id}"}'
as $GATEWAY /calls -H 'Idempotency-Key: batch-1' --json '{"calls": [
  {"app": "billy", "customer": "ann", "path": "/invoices/7", "fields": ["contact.address.city"],
   "at": "'$(ago 30)'T12:00:00Z"},
  {"app": "ledger", "customer": "bob", "path": "/invoices/8", "fields": ["total"]}]}'
```

Staff then propose to retire `contact`:

```sh
as $STAFF /retirements/inline-contacts -X PUT --json '{"announced": true,
  "removal_date": "2027-03-01", "targets": [
  {"template": "/invoices/{id}", "field": "contact", "replacement": {"template": "/contacts/{id}"}}]}'
```

The report says that billy and its customer ann are affected. These replies are from 2027-01-07, and
`…` stands for what's left out.

```
{"name": "inline-contacts", …,
 "impact": {"app_count": 1, "customer_count": 1,
   "apps": [{"app": "billy", "status": "active", "last_used": "2026-12-08", "habits": [], "customer_count": 1}],
   "customers": ["ann"], …,
   "lapsed_apps": [], "apps_using_parents": [], "apps_under_broader_templates": []},
 "readiness": {"sign_offs": [], "outstanding_apps": ["billy"], …, "is_ready": false, …},
 "unmatched_calls": 0, …}
```

Billy belongs to the partner acme, which gets a key and asks how it's doing:

```sh
as $STAFF /partners/acme -X PUT --json '{"apps": ["billy"]}'
KEY=$(as $STAFF /partners/acme/key -X POST | cut -d'"' -f8)
as $KEY /progress
```
```
{"partner": "acme", "retirements": [{"name": "inline-contacts", "removal_date": "2027-03-01",
  "is_done": false, "remaining_apps": ["billy"], "remaining_customer_count": 1, …}]}
```

Acme says that billy stopped needing `contact` 14 days ago. No call contradicts that, so its sign-off holds:

```sh
as $KEY /retirements/inline-contacts/sign-offs/billy -X PUT --json '{"since": "'$(ago 14)'"}'
```
```
{"app": "billy", "since": "2026-12-24", "state": "holds", "last_used": "2026-12-08"}
```

Staff now have nobody left to chase. The last line stops the server.

```sh
as $STAFF /retirements/inline-contacts
kill $!
```
```
{…, "readiness": {…, "outstanding_apps": [], "outstanding_customer_count": 0, "is_ready": true, …}, …}
```

### Settings

`STAFF_TOKENS` and `GATEWAY_TOKENS` are lists of `name:token` pairs, separated by commas. The server
won't start if they share a token. It listens on `HOST` and `PORT` (127.0.0.1:8080), and saves its data in
the folder `DATA` (data).

### Upgrading

A new build opens the data of any earlier one. **That can't be undone, so take a backup first:** the
earlier build may never open it again. Until the store next rewrites its files, opening takes up to twice
as long. The oldest data also has too little detail for the two warnings, so for a while they may list
more apps than they need to. NOTES.md has that rule.

## Routes

| Who | Route | What it does |
|-|-|-|
| Gateway | `POST /calls` | Records a batch, whole or not at all. A call may have an RFC 3339 `at`, which is how to load history. A retry within a day, under the same gateway name and `Idempotency-Key`, isn't counted again |
| Staff | `POST /templates`, `GET /templates` | Adds or lists path templates |
| Staff | `GET /usage?template=&app=` | The usage tree. Both filters are optional |
| Staff | `GET /unmatched` | The 200 busiest paths that match no template. Their calls count as soon as one is added |
| Staff | `PUT`, `GET`, `DELETE /retirements/:name`, `GET /retirements` | Saves a proposal and reports its impact and readiness, reports those again as of today, withdraws it, or lists them. Without a `field`, a target or a replacement is the whole template. `removal_date` is optional |
| Staff | `PUT`, `DELETE /partners/:name`, `GET /partners` | Sets a partner's apps, removes the partner, or lists them |
| Staff | `POST /partners/:name/key` | Issues the partner's key, and revokes its last one |
| Staff | `GET /partners/:name/progress` | What that partner sees |
| Partner | `GET /progress` | Its own progress with each retirement that's `announced` |
| Staff, or the app's partner | `PUT`, `DELETE /retirements/:name/sign-offs/:app` | Signs an app off for a retirement that's `announced`, or withdraws that |
| Anyone | `GET /healthz` | Whether the server is up |

## Reading a report

A retirement's **targets** are the fields or whole templates that it takes away, each with everything
that's nested under it. As a target or a replacement, `contact.*` is `contact`, and `*` is the whole
template. Replies show them so.

A `status` is `active` if there was a use in the last 100 days, `expected` if a habit still awaits
one, and otherwise `abandoned` or `never_used`. An app or a customer is **affected** if its use of
a target is active or expected. A customer's habit counts even if it moved from one app to another, though
that makes neither app affected. `lapsed_apps` used a target once, and are no longer affected.

| Habit | Uses needed | Days apart | With a silence between them of | Awaited past `next_expected` for |
|-|-|-|-|-|
| monthly | 3 | 30 ± 7 | 15 days | 7 days |
| quarterly | 3 | 91 ± 21 | 40 days | 45 days |
| yearly | 2 | 365 ± 45 | 150 days | 45 days |

### The two warnings

Two sorted lists name apps that may need a target, going by calls that don't count for it. An app can be
both listed and affected, and being listed changes no count or stage.

**`apps_using_parents`** name a field such as `contact` whole, when you're retiring a part of it. An app is
listed while those calls, taken alone, are active or expected. A call's field also names whole what comes
before any of its names that's `*` or all digits. So `contact.*` names `contact` whole, `lines.0.amount`
names `lines`, and `*` names a parent of every field of its template.

**`apps_under_broader_templates`** called a template such as `/reports/{name}` before a target's
`/reports/vat` was added. Those calls stay with the broader template, which the report names in
`earlier_calls_counted_under`. An app is listed if those calls alone would make it affected today by
retiring the broader template whole. It's also listed if it isn't affected by a target, but would be if
those calls had been the target's template's too. That finds a habit whose template was added between two
runs. Calls that reach the broader template later change nothing, whatever their `at`.

### A partner's progress

Each app and customer that ever used a target is `not_started` (it uses only that), `started` (both),
`moved` (only the replacement) or `stopped` (neither). Each retirement also has the two warnings, with the
partner's own apps alone. `is_done` is true just when no app or customer remains, and both lists are empty.

### Dates and deadlines

A retirement may have a `removal_date`, past or future, from 2000-01-01 to 2099-12-31. A `PUT` without
one clears it. It's shown in the report's `proposal`, in `GET /retirements` and in a partner's progress.

Retirements can overlap, so each target in an `impact` or a partner's progress has a `deadline`, the
first day on which it goes. Say that `fax` retires `contact.fax`, with `"removal_date": "2027-06-01"`.
The example above takes all of `contact` before that, so the target in `fax` has:

    "deadline": {"date": "2027-03-01", "retirement": "inline-contacts"}

That's the earliest date among the retirements that have the target, or one that it's nested under. A
whole template contains all its fields. Retiring only a part of the target doesn't count, nor does
naming it as a replacement. A tie goes to the target's own retirement, and then to the name that sorts
first. If none of them has a date, `deadline` is left out. It's worked out for each reply.

**A partner's deadlines count only the retirements that are announced,** while staff's count them all.
So a draft can give staff an earlier deadline than partners have been told.

A date only informs. Even one that has passed changes no status, stage, warning, sign-off, readiness or
`is_done`.

### Sign-offs and readiness

An app that has switched over stays affected for 100 days, or about 410 with a yearly habit. So a
partner can sign it off, with the first day on which it needs none of the targets. That's `since`, a
date from 2000-01-01 to tomorrow. The reply is the sign-off's row, in which `last_used` is the app's
last use of any of today's targets, or null. Its `state` is worked out for each reply, as the first
that fits:

| State | When |
|-|-|
| `outdated` | A target was neither a target at signing, nor nested under one. Replacements don't matter |
| `broken` | The app has a call that counts for a target, dated on or after `since`. Naming a parent whole doesn't count, nor does a call under a broader template |
| `waiting` | Today is less than 7 days after `since` |
| `holds` | Otherwise. Only this **clears** the app |

Signing again replaces the sign-off. It stays with its app when that changes partners, and outlasts
any edit of the retirement, but is removed when that's withdrawn. For an unannounced retirement, or an
app that isn't the partner's, the reply is the 404 for a retirement that doesn't exist.

Sign-offs change nothing in a report but its `readiness`, whose lists are sorted:
- `sign_offs` has the rows.
- `outstanding_apps` are the uncleared apps that are affected, or are in either list of warnings.
- `outstanding_customers` has each customer whose use of a retired field is active or expected through
  one uncleared app, or through all its apps together, ignoring its calls of that field that are dated
  after the last one by an uncleared app. `outstanding_customer_count` counts them.
- `is_ready` is true just when no app or customer is outstanding.

Each retirement in a partner's progress has a `readiness` too, from its own apps' calls and sign-offs
alone, and without the customers' names.

## When an all-clear can be wrong

An app can still break when nobody is shown as affected or warned of, or when `is_ready` or `is_done` is
true. These are the known ways.

**A job isn't recognized as a habit,** so it's abandoned after 100 quiet days. Look at `lapsed_apps`.
- That happens to a four-monthly job, however often it has run, to a quarterly one that has been seen
  only twice, and to a yearly one that has been seen only once.
- It also happens when other use of a job's field, or of what's nested under it, fills its silence.

**A call isn't counted for the target's template.** Look at `unmatched_calls` and
`earlier_calls_counted_under`. Partners see neither.
- Unmatched calls, such as one to `/Invoices/1`, hold up neither `is_ready` nor `is_done`. A template
  that's written `/invoices/<id>` is taken literally, so the calls that it was meant for stay unmatched.
- A call to `/invoices/search.json` counts under `/invoices/{id}`, and not under `/invoices/search`.
- The warning about broader templates misses a habit whose earlier runs were counted by two different
  ones, if neither has enough of them. It misses one whose silence is filled by the app's calls to the
  broader template's other paths, for the same customer and field. It also misses a habit of naming a parent
  whole, or of a customer who changed apps, if that's split between a broader template and the target's.

**A field is spelled differently in the call and in the target.** Look at the fields in `GET /usage`.
- A call that names `contact/fax`, `contact(fax)`, `$.contact` or `total,contact` doesn't count for
  `contact`, and raises no warning. Nor does a stray space in a call's field or in a target.
- A target of `lines.0.amount` or `lines.*.amount` is just the field of that spelling. It's `never_used`,
  with no warning, while apps name `lines[0].amount`. Write `lines.amount` instead. Calls that name
  `lines[0].amount` count for that, and those that name `lines.0.amount` are only warned of.

**A call may need the target without naming it,** and the warning about parents misses that.
- A call with no fields names no parent. One that names both `contact` and `contact.name` hasn't named
  `contact` whole.
- A customer's habit of naming a parent raises no warning if it's spread over two apps.
- Frequent past calls to `lines.0.x` can hide a yearly job that names `lines` whole, by filling its silence.

**A sign-off is only the partner's word.** It's checked against the calls that have arrived, so it can hold
before a yearly job has had a chance to run. `is_ready` is then true, though `impact` still shows the app.

## What's proved, and what's only tested

`stet prove --thorough` checks the proofs, and `stet test --thorough --scripts` runs the tests. The proofs
show that reports follow their rules, and not that those rules catch every use. They trust the store's
library, and don't show that a request finishes within its limits of time and memory.

A **tally** is what's stored of one customer's use of one field through one app: how many calls there
were, and on which days.

**Proved, from a request to the stored tallies:**
- A batch that passes its checks keeps every call and field that was sent. Recording it adds each
  call's day and count to the tallies of its template, its fields and their parents, and to no
  other.
- A path is given the most specific template that it fits, whenever there is one.
- No route removes a tally, lowers its count, drops one of its days, or changes or removes a
  template. None leaves a sign-off without its retirement. Those are checked on every change too.
- A proposal that passes its checks keeps its `removal_date` and every target, and is announced only if
  staff said so. No target that it keeps ends in a wildcard, and each covers the field that was sent.

**Proved, from the stored tallies to a report:**
- A report starts from just the tallies that it's about, each once and with all its days. That
  includes calls that came before their template, unless a broader one matched them at the time.
  Those stay with the broader one, so a habit that's split between the two isn't counted. The warning
  of one is only tested.
- The habits that are found are just those in the days, as src/habits.stet defines them. Each status
  in an impact, the tree or a partner's progress is the one that those days give, counting habits in
  one customer's use of one app or of all its apps, in an app's use, and in everyone's.
- So nothing is called abandoned until the next use that each of its habits expects has passed. After
  any three quarterly runs in a row, with 40 quiet days before the second and the third, a job is in use
  for at least 134 more days.
- Whether something is in use doesn't depend on any day from 830 or more days ago. So a tally needn't
  remember which templates there were when such a day's calls came.
- A retired field includes what's nested under it at any depth, and nothing that's only spelled like
  it.
- An impact lists just the apps and customers that are affected, and just the apps that have lapsed.
  Each is listed once, and `app_count` and `customer_count` are the sizes of their lists. A customer
  whose own calls show an awaited habit is there, whichever apps made them.
- Each app, target and node of the tree counts just the distinct customers who still use it. Each
  target and node lists just the apps that do, and each field that has been used has a node.
- A partner is shown each announced retirement and no other, with just its remaining apps, the number
  of distinct customers who remain and each app's stage. It's told that it's done just when no app or
  customer remains, and both of its lists of warnings are empty.
- Staff see one row for each stored sign-off, and a partner sees those of its own apps. A row's
  state is the one that the table above gives for the stored calls, whenever they arrived. So an app
  is never cleared for a target that its stored sign-off doesn't cover, or that it has called since.
- A readiness lists just the outstanding apps, and counts each outstanding customer once. Staff also get
  those customers' names. `is_ready` is true just when no app or customer is outstanding, so it hides no
  customer who still uses a target through an uncleared app.
- Each target's deadline is the one that the rule above gives, so it's never later than its own
  retirement's date. Staff's go by the proposal that's reported and every other stored retirement, and
  a partner's by just the announced ones. A partner is shown each announced one's `removal_date`.
- A partner's progress, with its lists, readiness and deadlines, is the same, byte for byte, whatever
  calls and sign-offs are stored for other apps, and whatever proposals are unannounced. That says
  nothing of how long it takes. It also starts from what's stored for the partner's own apps, and it isn't
  proved that the records behind their warnings are saved without regard to other apps' calls.

**Some rules are only checked on every change.** An app has at most one partner, and there are at most
5,000 templates. A partner changes nothing but its own apps' sign-offs for announced retirements. That
check and the routes use the same function to tell whose app it is, and that function is only tested.

**Who is in the two lists of warnings is only tested,** against plain models and on drawn jobs and fields.
So are the records behind them, and that a partner's lists have each of its apps that staff's have. The
proofs of `is_done`, `outstanding_apps` and `is_ready` take those lists as given.

**These are only tested too:**
- Each route lets in just the right callers, and accepts valid requests. It passes the right caller, filter
  and date to the proved code, and saves or sends what that returns.
- All that a partner is sent is the same with and without a rival's calls, its sign-off or a draft.
- Accepted calls and sign-offs outlast crashes and disk faults, and retried calls aren't counted twice.
- Old data opens, gives its warnings, and loses the final wildcards of its retirements and sign-offs.
- Paths, templates, fields and dates are read as they should be. The claims call the same functions for
  these as the code does.
- Monthly and yearly habits have the numbers above, which the claims take from the same table as the code.
  A quarterly habit is awaited for no longer than 45 days.
- A sign-off is saved with the date that was sent and the targets of the time, or else gets its 404. Its
  row has the right dates, and it changes nothing but readiness.
- A `removal_date` is refused outside its range, is shown in `proposal` and the list, and changes nothing
  but deadlines.
- The right replacements are refused, and the rest lose their final wildcards. Those wildcards change
  nothing in a reply.
- A report's other dates, the tree's `calls`, and how many customers are at each stage agree with a plain
  model, whose habits are quarterly or yearly.
- `GET /unmatched`, `unmatched_calls`, `earlier_calls_counted_under` and the order of lists are right.
- A tally grows by no more than is said below.

## Limits and sizes

| What | At most |
|-|-|
| A batch | 1,000 calls, 2 MB, and 20,000 fields, counting each call's parent fields and its template |
| A call's path | 2,000 bytes before its query |
| A call's `at` | An hour from now, and no earlier than the year 2000 |
| A field | 500 bytes and 16 levels |
| The name of an app, a customer, a partner or a retirement | 200 bytes |
| Templates | 5,000, each of 2,000 bytes and 64 segments |
| A proposal | 200 targets |
| A partner | 1,000 apps |
| Requests open at once | 8 for a member of staff or a partner, and 512 for a gateway |
| A report | 2 GB of memory, 60 s of CPU time and 120 s in all |

The server keeps every tally in memory, for good. A path that matches no template has tallies of its own,
so add templates before sending much traffic. Adding narrower templates between days of traffic makes a
tally grow, by 3.4 KB at most, and batches take about twice as long. A gateway may send any number of
batches, and each idempotency key takes up to 500 bytes for a day. Each sign-off keeps a copy of the
targets, and 200 of those take 25 KB to 1 MB.

These times were measured on four cores. The scripts in test/ run smaller cases by default.

| With | This | Took | Script |
|-|-|-|-|
| 1.8 million tallies | A full batch | 0.3 s | test/load.py |
| | A report on them all | 5 to 19 s, and 1.6 GB | test/load.py |
| | A report on 200 targets under their broader template | 5 s | test/late_templates.py |
| | Progress with 200 targets that they replace | 5 s | test/shared_replacements.py |
| | Signing off an app that has them all | 3 s | |
| 300,000 tallies, and a template added on each of 70 days | A report | 2 s | test/templates_over_time.py |
| 900 templates added between backdated days | A full batch | 1 to 4 s | |
| 500 dated retirements of the largest size | A report, and a partner's progress | 0.6 s, and 6 s | test/many_retirements.py |
| 100,000 sign-offs of 200 targets | A report, and withdrawing the retirement | 16 s, and 2 s | slow/many_sign_offs.py |

Eight reports on 1.8 million tallies at once took about 10 GB. A report's 2 GB was enough to retire 3.6
million tallies, but not 4 million, and a partner's progress needs more. A proposal whose report doesn't
fit can't be saved, even to unannounce it.

The service also has these known limits:
- One retirement that outgrows a report's memory takes away a partner's whole progress, since that comes
  in one reply.
- The warning about parents is slow when many customers named `*`. With 90,000 of them, a report on 200
  targets under different parents took 15 s.
- A slow `PUT` of a retirement can be saved after a later `DELETE`, which brings it back. A slow sign-off
  can be left on a new retirement of the same name, though it clears no target that wasn't signed for.
- A replacement may go before its target, if another retirement takes it, and nothing says so.
- An app that names its replacement only by `*` can be `stopped`, when it has really moved.
