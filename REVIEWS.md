# Reviews

## 2027-01-07, of 3b662c9

One bug was found, and it's about time. No answer was found that breaks the written rules.

**Tried,** all on the built server:
- 1,500 drawn histories against a separate model, written from the tickets and notes. All 8,103 reports
  agreed on apps, customers, both warnings, sign-offs, readiness, `is_done` and deadlines.
- Odd names, paths, fields, times and dates, the largest batches, and the routes as the wrong caller.
- One batch sent 20 times at once and again after a kill, a repeated request for a key, both old
  stores, and a second server on the same data.
- A log cut in half. That's refused after a clean stop. After a kill the store takes it for a torn
  write, logs that, and starts with what's left.
- Up to 4.2 million tallies, 30 retirements of one busy template, and eight slow reports at once. The
  gateway waited 0.1 s at most for those eight.

### Bug: a partner's progress takes minutes, or fails, when many targets have one replacement

**Input.** Add `/invoices/{id}` and `/v2/invoices/{id}`, and give acme the app billy. Billy makes one
call to `/invoices/1` that names `f0` to `f199`. For each of N customers it makes one to
`/v2/invoices/1` that names `f0` to `f18`. Announce a retirement of the first T of the old fields, each
with `"replacement": {"template": "/v2/invoices/{id}"}`. Then acme asks for `GET /progress`.

**The right answer** is its progress, within seconds. A proposal may have 200 targets, README.md's own
example has a whole template as its replacement, and it gives 5 to 19 s for a report on 1.8 million
tallies. With one target, the same calls are reported on in 4 s.

**What it did,** on four cores:

| N | Tallies | T = 1 | T = 20 | T = 50 | T = 200 |
|-|-|-|-|-|-|
| 9,000 | 180,000 | 0.3 s | 2.5 s | | 23 s |
| 30,000 | 600,000 | 1.5 s | 9 s | | 90 s |
| 90,000 | 1.8 million | 4 s | | 71 s | **504 after 122 s** |

Staff's `PUT` took 0.01 s, so they get no hint of it. The partner then sees none of its retirements,
since they come in one reply.

### Gaps for the owner to decide

Each was seen, and follows the rules as they're written. Numbers of days are days ago.

1. **A habit is lost when its template is added between two runs.** Billy calls `/reports/vat` at 377,
   286 and 195, under `/reports/{name}`. Then `/reports/vat` is added, and billy calls it at 104.
   Retiring it gives `abandoned`, no app in either warning, `is_ready` and `is_done`, though those four
   calls under one template would be `expected`. A yearly job at 565 and 200 goes the same way. Staff
   see only `lapsed_apps` and `earlier_calls_counted_under`. This goes against the aim of rules 3 and 4.
2. **Some calls that may need a field raise no warning.** In each of these, billy calls today, the target
   is `never_used`, staff are ready and acme is done:
   - It names `lines.0.amount` or `lines.*.amount`, and `lines.amount` is retired. No page mentions the
     first, which is a common way to write a list's item.
   - It names both `contact` and `contact.name` in one call, and `contact.fax` is retired.
   - It names no fields, and `contact.fax` is retired.
3. **A customer who changed apps raises no warning about parents.** Ann names `contact` through one app
   at 565, and through billy at 200. With `contact.fax` retired, she and both apps are in no list.
4. **A partner may be told a later deadline than staff.** With a draft that takes `contact` in March, and
   `contact.fax` announced for June, acme is told June. This is the open question in NOTES.md.
5. **A replacement may go before its target, and nothing says so.** One retirement sends partners to
   `contact.name` by September, while another, also announced, takes `contact` in March. Both are saved.
6. **A broader template's date gives no deadline.** With `/reports/{name}` retired in March, and
   `/reports/vat` in June, the deadline is June. That's wrong if the platform serves both by one route.
7. **A yearly job can be called abandoned.** That's so if it was seen once, at 101, or if it ran at 565
   and 200 with stray calls at 440 and 320. Staff see a lapsed app, and the partner is done.
8. **A sign-off can clear an app before its job has had a chance to run.** With a yearly job at 565 and
   200, one since 7 `holds` at once, and staff are ready while the target is `expected`.
9. **A number in brackets is always a list's position.** Retiring `rates[2019]` retires all of `rates`, so
   an app that names only `rates[2027]` is affected.
10. **A retirement that outgrows 2 GB takes away all of a partner's progress.** At 4.2 million tallies,
    its report and the partner's whole reply get 507. Staff can't unannounce it with the same targets,
    since that `PUT` gets 500.
11. **An app such as `a/./b` can't be signed off,** though its calls are accepted and make it affected.

Also slow, on less likely input: 90,000 customers of a lapsed app had named `*`, and another app names
`g0` to `g199` whole. Staff's report took 0.3 s for `g0.x`, and 15 s for all of `g0.x` to `g199.x`.

## 2027-01-07, second review, of 967cda3

Two bugs were found, and the second is small. The code hasn't changed since the review above, so its
bug and its gaps still stand.

**Tried,** all on the built server, and sound but for what's below:
- Data that builds up over time: templates added between days of traffic, three years of daily calls
  on 10,000 tallies, and tallies that span from 2000 to today.
- Stopping the server 11 times, by kill or cleanly, while 16 callers sent 1,200 batches and retried
  them. Each counted once. So did each accepted batch of 500 sent at once, of which 102 got 503.
- A log that can't grow, a data folder reached through a link, and one replaced while in use. No write
  was accepted and then lost.
- Slow writes that race a withdrawal, the lists at size, batches with the longest names, paths and
  fields, misspelled JSON names, and names with a NUL, slashes or escapes.

### Bug 1: adding templates over time makes reports fail for good, and then full batches

**Input.** Add `/reports/{name}`, announce `r`, which retires it whole, and give acme the app billy. On
each day, billy calls `/reports/sales` once for each of N customers, naming `f0` to `f18`. Use `at` for
the days, oldest first. Between one day's calls and the next, staff add one narrower template:
`/reports/r1`, `/reports/r2` and so on. Nobody calls those, so the number of tallies never changes.

**The right answer** is a report, and 200 for each batch. README.md gives about 1.5 GB for a report on
1.8 million tallies, says that 2 GB was enough for 3.6 million, and allows 5,000 templates. Each batch is
within its limits. Adding a narrower template later is ordinary use, which has a warning of its own.

**What it did:**

| N | Tallies | Templates added between days | With as many or more added before any call |
|-|-|-|-|
| 90,000 | 1.8 million | Reports work after 8, and get **507 after 10** | Reports take 6 to 8 s |
| 15,000 | 300,000 | Reports work after 60, and get **507 after 70** | Reports take under 2 s |
| 1,000 | 20,000 | The day's batch gets **413 `over_memory` after 116** | Every batch gets 200 |

The reports are `GET /retirements/r`, `GET /usage` and acme's progress. In the first row, acme's
sign-off for `r` gets 500 too, and so does a `PUT` that retires the unused `/reports/r1`. A restart
changes none of that, and staff can't remove a template or a tally. The server's peak memory was 3.6 GB
against 1.5 GB in the first row, and 2.8 GB against 0.3 GB in the second.

The refused batch is refused again on a retry and after a restart, though its two halves are accepted.
So a gateway that keeps to README.md's limits, and doesn't split it, loses those calls.

### Bug 2: a sign-off can outlast the withdrawal of its retirement

**Input.** Add `/invoices/{id}` and `/x`. Acme's billy called `/invoices/1` 60 days ago for each of 30,000
customers, naming `f0` to `f18`. The announced `r` retires `/invoices/{id}` whole. Acme signs billy off
since 30 days ago. While that request runs, starting 0.05 s into it, staff withdraw `r`, and announce
a new `r` that retires the field `f0` and all of `/x`.

**The right answer** is one that some order of the three gives. If the sign-off came first, as NOTES.md
has it for edits, the withdrawal removes it and the new `r` has none. If it came between, it gets 404.
If it came last, it's for the new targets, and `holds`.

**What it did.** Acme got 201 and `holds`, and the new `r` then had billy's sign-off as `outdated`. So a
sign-off for the withdrawn retirement was left on the new one. Little harm comes of it, since it clears
no target that billy didn't sign for.

### More gaps for the owner to decide

Each was seen, and follows the rules as they're written. Numbers of days are days ago.

12. **Retiring `contact.*` or `*` says that nobody is affected.** Billy names `contact.fax` today. Either
    target is accepted and `never_used`, with no warning, staff are ready and acme is done. Yet in a
    call, `contact.*` means all of `contact`. A target of `contact.fax` with a space after it goes the
    same way.
13. **A withdrawn retirement can come back, announced.** Staff send a `PUT` that announces `r`, whose
    report takes 8 s, and hang up after 1 s. They `DELETE` it, get 204, and see an empty list. The `PUT`
    is then saved all the same, and partners see `r`.
14. **Unmatched calls hold up neither `is_ready` nor `is_done`.** Billy calls `/Invoices/1` or
    `/invoices/INV/2027` today, and a field that it names is retired from `/invoices/{id}`. Staff have
    only `unmatched_calls` to go by, and acme has nothing. The template `/invoices/<id>` is accepted as a
    literal, though `:id` is refused, so retiring that goes the same way for `/invoices/1`.
15. **Some other spellings raise no sign at all.** With `contact` retired, a call today that names
    `contact/fax`, `contact(fax)`, `$.contact` or `total,contact` is accepted, and it's `never_used`. So
    is a target of `/invoices/search` after a call to `/invoices/search.json`, which counts under
    `/invoices/{id}`.
16. **A regular job can be abandoned shortly before its next run.** That's so for one that has run 12
    times, 122 days apart, last at 105, as a four-monthly tax return would. It's also so for a quarterly
    one seen just twice, at 196 and 104. Staff are ready, and the partner is done.
17. **An app that names its replacement by a wildcard is `stopped`, and not `moved`.** Billy last named
    `contact` at 200, and names `*` of `/contacts/{id}` today. The replacement is that template's `name`.
