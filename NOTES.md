# Notes

## Open questions about the spec
- **Does a call's method matter?** The spec lists only an app, a customer, a path and fields, so a
  template stands for every method at its path.
- **When is a use abandoned?** The spec gives no time. We chose 100 days of silence, which is more
  than a quarter, and longer while a habit expects another use. A yearly job that has been seen only
  once is therefore called abandoned after 100 days, so reports still list such apps, as lapsed.
- **Does a call that names `contact` use `contact.fax`?** The spec only says that a retirement
  reaches down. So such an app isn't counted as affected, but the report names it for staff to check.
- **When may partners see a proposal?** We chose: only once staff mark it as announced.

## Rules that must always hold
1. A customer who is affected through several apps or fields counts once.
2. Retiring a field includes everything nested under it, and nothing that's only spelled like it.
3. A field with a recognized habit, whether monthly, quarterly or yearly, is never called abandoned
   before its next expected use has passed.
4. An app or a customer that still uses what's being retired is never left out of the prediction.
5. A partner sees only its own progress, and nothing of a proposal that hasn't been announced.
6. A call that the service has accepted is never lost, even if its template is added later, and a
   batch that's sent again under the same idempotency key isn't counted twice.
