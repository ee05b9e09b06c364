# Who Still Uses This

An HTTP service that totals which interface fields marketplace apps use, and predicts who would be
affected by retiring any set of them. The gateway reports calls, staff propose retirements, and each
partner follows its own move to the replacements.

## Running it

    stet build
    export STAFF=$(openssl rand -hex 16) GATEWAY=$(openssl rand -hex 16)
    STAFF_TOKENS=sam:$STAFF GATEWAY_TOKENS=edge:$GATEWAY tmp/main &

Each of those settings is a list of `name:token` pairs, separated by commas. The server listens on
`HOST` and `PORT` (127.0.0.1:8080), and saves its data in the folder `DATA` (data).

    as() { curl -s -H "Authorization: Bearer $1" "127.0.0.1:8080$2" "${@:3}"; echo; }

    as $STAFF /templates --json '{"template": "/invoices/{id}"}'
    as $STAFF /templates --json '{"template": "/contacts/{id}"}'
    as $GATEWAY /calls -H 'Idempotency-Key: batch-1' --json '{"calls": [{"app": "billy",
      "customer": "ann", "path": "/invoices/7", "fields": ["total", "contact.address.city"]}]}'
    as $STAFF /usage

    as $STAFF /retirements/inline-contacts -X PUT --json '{"announced": true, "targets": [
      {"template": "/invoices/{id}", "field": "contact", "replacement": {"template": "/contacts/{id}"}}]}'

    as $STAFF /partners/acme -X PUT --json '{"apps": ["billy"]}'
    KEY=$(as $STAFF /partners/acme/key -X POST | cut -d'"' -f8)
    as $KEY /progress

## Routes

| Who | Route | What it does |
|-|-|-|
| Gateway | `POST /calls` | Records a batch, whole or not at all. A call may have an RFC 3339 `at`, which is how to load history. A retry within a day under the same `Idempotency-Key` isn't counted again |
| Staff | `POST /templates`, `GET /templates` | Adds or lists path templates |
| Staff | `GET /usage?template=&app=` | The usage tree. Both filters are optional |
| Staff | `GET /unmatched` | The 200 busiest paths that match no template. Their calls count as soon as one is added |
| Staff | `PUT`, `GET`, `DELETE /retirements/:name`, `GET /retirements` | Saves a proposal and reports its impact, reports that again as of today, withdraws it, or lists them. Without a `field`, a target or a replacement is the whole template |
| Staff | `PUT`, `DELETE /partners/:name`, `GET /partners` | Sets a partner's apps, removes the partner, or lists them |
| Staff | `POST /partners/:name/key` | Issues the partner's key, and revokes its last one |
| Staff | `GET /partners/:name/progress` | What that partner sees |
| Partner | `GET /progress` | Its own progress with each retirement that's `announced` |
| Anyone | `GET /healthz` | Whether the server is up |

## Reading a report

A `status` is `active` if there was a use in the last 100 days, `expected` if a habit still awaits
one, and otherwise `abandoned` or `never_used`. An app or a customer is **affected** if its use of
something being retired is active or expected.

| Habit | Uses needed | Days apart | With a silence between them of | Awaited past `next_expected` for |
|-|-|-|-|-|
| monthly | 3 | 30 ± 7 | 15 days | 7 days |
| quarterly | 3 | 91 ± 21 | 40 days | 21 days |
| yearly | 2 | 365 ± 45 | 150 days | 45 days |

Before you retire something, also look at what the prediction can't be sure of:
- `lapsed_apps` have gone quiet. One may have a yearly job that has been seen only once.
- `apps_using_parents` name a field such as `contact` whole, and you're retiring a part of it.
- `unmatched_calls` belong to no template yet.
- `earlier_calls_counted_under` names broader templates that had calls before a target's was added.

In a partner's progress, each app and customer that ever used a target is `not_started` (it uses
only that), `started` (both), `moved` (only the replacement) or `stopped` (neither).

## What's proved, and what's only tested

Proved, for any usage that a report is given:
- An impact's customers are exactly those with an active or expected use of something being retired.
  Each is listed and counted once, and no app with such a use is left out.
- A retired field includes what's nested under it at any depth, and nothing that's only spelled like it.
- Nothing is called abandoned until the next use that each of its habits expects has passed. Nor is
  a field or a target, while any customer's use of it, or of something under it, is active or expected.
- A partner is never told that it's done while such a use remains, or shown a retirement that
  hasn't been announced. The second trusts the store's library.
- A path is given a template that it fits, whenever there is one.

Checked on every change: no stored count of calls falls, a template is never changed or removed, and
an app has at most one partner.

Only tested:
- Recognizing habits and working out their dates, and the way from calls to the usage that a report
  is given. Both are also compared with plain models.
- That the most specific template wins, the spelling of paths and fields, and a partner's stages.
- Who may call each route, and that a partner's progress comes from its own apps' calls alone.
- That accepted calls outlast crashes and disk faults, and that retries aren't counted twice.

## Sizes

A batch may have 1,000 calls, 2 MB, and 20,000 fields, counting each call's parent fields and its
template. There may be 5,000 templates, 200 targets in a proposal and 1,000 apps for a partner. A
member of staff or a partner may have 8 requests open at once.

The server keeps a tally in memory for each template, field, app and customer, and for good. A path
that matches no template has tallies of its own, so add templates before sending much traffic.
With 1.8 million tallies, a full batch took 0.15 s, and a report on all of them took 5 to 13 s, in
under 1 GB. Eight such reports at once took 6 GB. test/load.py runs a tenth of that.
