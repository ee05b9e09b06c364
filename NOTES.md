# Notes

## Open questions about the spec
- **Does a call's method matter?** The spec lists only an app, a customer, a path and fields, so a
  template stands for every method at its path.
- **When is a use abandoned?** The spec gives no time. We chose 100 days of silence, which is more
  than a quarter, and longer while a habit expects another use. A yearly job that has been seen only
  once is therefore called abandoned after 100 days, so reports still list such apps, as lapsed.
- **Does a call that names `contact` use `contact.fax`?** The spec only says that a retirement
  reaches down. So such an app isn't counted as affected, but the report names it for staff to check.
- **When may partners see a proposal?** We chose: only once staff mark it as announced.
- **Who is affected by a habit that shows only in several apps' calls together?** Say that a customer
  files a yearly return through one app, and the next year's through another. The field is then
  `expected`, but no app or customer is counted as affected, and each partner is told that it's done.
  Staff see the target's status and the lapsed apps. Telling a partner would reveal another's calls.

## Rules that must always hold
1. A customer who is affected through several apps or fields counts once.
2. Retiring a field includes everything nested under it, and nothing that's only spelled like it.
3. A field with a recognized habit, whether monthly, quarterly or yearly, is never called abandoned
   before its next expected use has passed.
4. An app or a customer that still uses what's being retired is never left out of the prediction.
5. A partner sees only its own progress, and nothing of a proposal that hasn't been announced.
6. A call that the service has accepted is never lost, even if its template is added later, and a
   batch that's sent again under the same idempotency key isn't counted twice.

## Other rules that a user would notice
- Days are in UTC. A call's `at` may be from the year 2000 to an hour from now.
- Names of apps, customers, partners and retirements have 1 to 200 bytes. They, fields and paths are
  case-sensitive. A customer has the same name in every app.
- An app's calls count whether or not it has a partner. Whoever has the app now sees all its history.
- A path's query is dropped and never saved, empty segments are ignored, and escapes are decoded.
- A template's `{parameter}` fills one whole segment, and its name doesn't matter. Where two
  templates match a path, the first to have a literal against a parameter wins.
- A template can't be changed or removed, and calls that were saved under it stay there.
- Retiring a template doesn't retire longer paths: `/invoices` doesn't include `/invoices/{id}`.
- A field has at most 500 bytes and 16 levels. `lines[0].amount` and `lines[].amount` are
  `lines.amount`, `filter[status]` is `filter.status`, and `filter[a.b]` is `filter.a.b`.
- A call counts once for a field, however many parts of it the call names.
- Habits are sought in each customer's use of a field through an app, in the app's, and in everyone's.
  So an app can be affected with no customers, if its habit is for a different one each time.
- Where several users have the same kind of habit, `next_expected` is the latest of theirs.
- A later call never cancels a habit. Backdated calls can, if they show that there was no silence.
- A target's template has to have been added, but its field needn't have been seen.
- A replacement can't be retired by the same proposal, or contain the field that it replaces.
