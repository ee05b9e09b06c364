# Notes

## Open questions about the spec
None.

## Rules that must always hold
1. A customer who is affected through several apps or fields counts once.
2. Retiring a field includes everything nested under it, and nothing that's only spelled like it.
   That's so whether or not it's written with a final wildcard.
3. A field with a recognized habit, whether monthly, quarterly or yearly, is never called abandoned
   before its next expected use has passed.
4. An app or a customer that still uses what's being retired is never left out of the prediction.
   That includes a customer whose own calls show an awaited habit, whichever apps made them. An app is
   at least warned of while its calls to a target, with its earlier ones under a broader template, show one.
5. A partner sees only its own progress. It can't change or learn of another's sign-offs, or learn that
   an unannounced retirement exists. Nothing that it sees depends on other apps' calls, not even on whether
   anybody had called a broader template.
6. A call that the service has accepted is never lost, even if its template is added later, and a
   batch that a gateway sends again within a day, under the same idempotency key, isn't counted twice.
7. A partner is never told that it's done while staff see one of its apps as affected, in
   `apps_using_parents` or in `apps_under_broader_templates`.
8. An app is never cleared for a target that it didn't sign for, or while it has a call to a target
   dated on or after `since`, whenever that call arrived.
9. A sign-off changes no status, stage, warning, `impact` or `is_done`. It hides no customer who still
   uses a target through an uncleared app.
10. A target's deadline is never later than its own retirement's date.
11. A date, even one that has passed, changes no status, stage, warning, sign-off, readiness or
    `is_done`.
12. A batch within the limits isn't refused because of when templates were added.

## Other rules that a user would notice

### Calls and templates
- One malformed call refuses its whole batch, and the reply says which it is.
- A different batch under an idempotency key that's still kept gets 409 `key_reused`.
- Days are in UTC.
- Names of apps, customers, partners and retirements can't be empty. They, fields and paths are
  case-sensitive. A customer has the same name in every app.
- An app's calls count whether or not it has a partner. Whoever has the app now sees all its history.
- A call counts once for its template, even with no fields, and once for a field, however many parts of it
  the call names.
- A path's query is dropped and never saved, empty segments are ignored, and escapes are decoded.
- A template stands for every method at its path. Its `{parameter}` fills one whole segment, and that
  name doesn't matter. Where two match a path, the first to have a literal against a parameter wins.
- Brackets that are empty, or hold a number or `*`, are a list's position, so `rates[2019]` is `rates`.
  Anything else in them is a field: `filter[status]` is `filter.status`, and `filter[a.b]` is `filter.a.b`.

### Habits
- An app can be affected with no customers, if its habit is for a different one each time.
- Where several users have the same kind of habit, `next_expected` is the latest of theirs.
- A later call never cancels the use that a habit expects next, but it can keep that use from
  renewing the habit. Backdated calls can cancel it, if they show that there was no silence.

### Warnings
- For `apps_using_parents`, habits are sought in an app's calls that name each parent, and in those that
  name any of one target's parents.
- A name that's `*` or all digits names what comes before it whole, whatever else the call names. As
  a field's first name, that's the whole template. A call that names `rates.*` names that field whole too,
  even beside `rates.*.id`. Otherwise, but for a target's or a replacement's final `*`, they're ordinary names.
- An app is in `apps_under_broader_templates` only if it called the broader template between that
  one's addition and the target's. Its still earlier calls that the broader one counted are then
  included. By themselves, or with only the target's calls, those raise no warning, since their paths
  are kept.
- Whether a split habit lists an app is asked of each target by itself. So an app that's affected by one
  target can be listed for another.
- Data from before the warnings says only that a field was named whole at some time, and not which of a
  broader template's calls came before a narrower one. An app is listed if any reading of it would list
  it. Unless later calls carry on a habit, that doubt ends within a year and 45 days of its last call.
- With such data, staff's list leaves out a broader template that no app had called when the narrower one
  was added. A partner's can't, by rule 5, so it may have more apps.

### Retirements and deadlines
- A target's template has to have been added, but its field needn't have been seen.
- Retiring a template doesn't retire longer paths: `/invoices` doesn't include `/invoices/{id}`. Nor does it
  set a deadline for a narrower template.
- A replacement can't be retired by the same proposal, or contain the field that it replaces.
- Old retirements and sign-offs that were saved with final wildcards are read without them. If that breaks
  the rule above, the retirement is still reported on, but can't be saved again as it is.
- A `removal_date` of null is the same as none.
- The deadlines in the reply to a `PUT` go by the proposal that was sent, and by the other retirements
  as they were when its request began.
- A tie between two other retirements goes by their names' bytes, so `Z` comes before `a`, whichever
  has the closer parent.

### Sign-offs
- A sign-off is for the targets that there were when its request began. An edit that comes while it's
  being saved counts as coming after it.
- Staff may sign off an app that has never called and has no partner. An app's slash is sent as `%2F`.
  One whose name has a control byte, or a segment that's `.` or `..`, can't be signed off, since the
  server refuses such a path with 400.
- A sign-off's body is checked first, so a bad one gets 400 whether or not the retirement exists.
- Signing and withdrawing ignore `Idempotency-Key`, so a repeat is checked and answered afresh.
- Staff still see a retirement's readiness while it's unannounced.
- Whether a customer is outstanding through all its apps is asked of each retired field by itself,
  nested ones included. A cleared app's call on the day of an uncleared app's last one still counts.
