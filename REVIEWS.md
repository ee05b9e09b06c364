# Reviews

## 2027-01-07, of 3b662c9

One bug was found, and it's about time. No answer was found that breaks the written rules.

**Tried,** all on the built server:
- 1,500 drawn histories against a separate model, written from the tickets and notes. All 8,103 reports
  agreed on apps, customers, both warnings, sign-offs, readiness, `is_done` and deadlines.
- Odd names, paths, fields, times and dates, the largest batches, and the routes as the wrong caller.
- One batch sent 20 times at once and again after a kill, a repeated request for a key, both old
  stores, and a second server on the same data.
- A log cut in half. That's refused after a clean stop. After a kill the store takes it for a torn
  write, logs that, and starts with what's left.
- Up to 4.2 million tallies, 30 retirements of one busy template, and eight slow reports at once. The
  gateway waited 0.1 s at most for those eight.

### Bug: a partner's progress takes minutes, or fails, when many targets have one replacement

**Input.** Add `/invoices/{id}` and `/v2/invoices/{id}`, and give acme the app billy. Billy makes one
call to `/invoices/1` that names `f0` to `f199`. For each of N customers it makes one to
`/v2/invoices/1` that names `f0` to `f18`. Announce a retirement of the first T of the old fields, each
with `"replacement": {"template": "/v2/invoices/{id}"}`. Then acme asks for `GET /progress`.

**The right answer** is its progress, within seconds. A proposal may have 200 targets, README.md's own
example has a whole template as its replacement, and it gives 5 to 19 s for a report on 1.8 million
tallies. With one target, the same calls are reported on in 4 s.

**What it did,** on four cores:

| N | Tallies | T = 1 | T = 20 | T = 50 | T = 200 |
|-|-|-|-|-|-|
| 9,000 | 180,000 | 0.3 s | 2.5 s | | 23 s |
| 30,000 | 600,000 | 1.5 s | 9 s | | 90 s |
| 90,000 | 1.8 million | 4 s | | 71 s | **504 after 122 s** |

Staff's `PUT` took 0.01 s, so they get no hint of it. The partner then sees none of its retirements,
since they come in one reply.

### Gaps for the owner to decide

Each was seen, and follows the rules as they're written. Numbers of days are days ago.

1. **A habit is lost when its template is added between two runs.** Billy calls `/reports/vat` at 377,
   286 and 195, under `/reports/{name}`. Then `/reports/vat` is added, and billy calls it at 104.
   Retiring it gives `abandoned`, no app in either warning, `is_ready` and `is_done`, though those four
   calls under one template would be `expected`. A yearly job at 565 and 200 goes the same way. Staff
   see only `lapsed_apps` and `earlier_calls_counted_under`. This goes against the aim of rules 3 and 4.
2. **Some calls that may need a field raise no warning.** In each of these, billy calls today, the target
   is `never_used`, staff are ready and acme is done:
   - It names `lines.0.amount` or `lines.*.amount`, and `lines.amount` is retired. No page mentions the
     first, which is a common way to write a list's item.
   - It names both `contact` and `contact.name` in one call, and `contact.fax` is retired.
   - It names no fields, and `contact.fax` is retired.
3. **A customer who changed apps raises no warning about parents.** Ann names `contact` through one app
   at 565, and through billy at 200. With `contact.fax` retired, she and both apps are in no list.
4. **A partner may be told a later deadline than staff.** With a draft that takes `contact` in March, and
   `contact.fax` announced for June, acme is told June. This is the open question in NOTES.md.
5. **A replacement may go before its target, and nothing says so.** One retirement sends partners to
   `contact.name` by September, while another, also announced, takes `contact` in March. Both are saved.
6. **A broader template's date gives no deadline.** With `/reports/{name}` retired in March, and
   `/reports/vat` in June, the deadline is June. That's wrong if the platform serves both by one route.
7. **A yearly job can be called abandoned.** That's so if it was seen once, at 101, or if it ran at 565
   and 200 with stray calls at 440 and 320. Staff see a lapsed app, and the partner is done.
8. **A sign-off can clear an app before its job has had a chance to run.** With a yearly job at 565 and
   200, one since 7 `holds` at once, and staff are ready while the target is `expected`.
9. **A number in brackets is always a list's position.** Retiring `rates[2019]` retires all of `rates`, so
   an app that names only `rates[2027]` is affected.
10. **A retirement that outgrows 2 GB takes away all of a partner's progress.** At 4.2 million tallies,
    its report and the partner's whole reply get 507. Staff can't unannounce it with the same targets,
    since that `PUT` gets 500.
11. **An app such as `a/./b` can't be signed off,** though its calls are accepted and make it affected.

Also slow, on less likely input: 90,000 customers of a lapsed app had named `*`, and another app names
`g0` to `g199` whole. Staff's report took 0.3 s for `g0.x`, and 15 s for all of `g0.x` to `g199.x`.
