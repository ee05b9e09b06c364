# Notes

## Open questions about the spec
None.

## Rules that must always hold
1. A customer who is affected through several apps or fields counts once.
2. Retiring a field includes everything nested under it, and nothing that's only spelled like it.
   That's so whether or not it's written with a final wildcard.
3. A field with a recognized habit, whether monthly, quarterly or yearly, is never called abandoned
   before its next expected use has passed.
4. An app or a customer that still uses what's being retired is never left out of the prediction.
   That includes a customer whose own calls show an awaited habit, whichever apps made them.
5. A partner sees only its own progress, and nothing of a proposal that hasn't been announced. Nothing
   that it sees depends on other apps' calls, not even whether anybody had called a broader template.
6. A call that the service has accepted is never lost, even if its template is added later, and a
   batch that a gateway sends again within a day, under the same idempotency key, isn't counted twice.
7. A partner is never told that it's done while staff see one of its apps as affected, in
   `apps_using_parents` or in `apps_under_broader_templates`.
8. An app is never cleared for a target that it didn't sign for, or while it has a call to a target
   dated on or after `since`, whenever that call arrived.
9. A sign-off changes no status, stage, warning, `impact` or `is_done`. It hides no customer who still
   uses a target through an uncleared app.
10. A partner can't change or learn of another's sign-offs, nor learn that an unannounced retirement
    exists.
11. A target's deadline is never later than its own retirement's date.
12. A date, even one that has passed, changes no status, stage, warning, sign-off, readiness or
    `is_done`.
13. An app is affected or warned of while its calls to a target, with its earlier ones under a broader
    template, show an awaited habit.
14. A batch within the limits isn't refused because of when templates were added.

## Other rules that a user would notice
- One malformed call refuses its whole batch, and the reply says which it is.
- Methods aren't told apart, so a template stands for every method at its path.
- Days are in UTC.
- Names of apps, customers, partners and retirements can't be empty. They, fields and paths are
  case-sensitive. A customer has the same name in every app.
- An app's calls count whether or not it has a partner. Whoever has the app now sees all its history.
- A path's query is dropped and never saved, empty segments are ignored, and escapes are decoded.
- A template's `{parameter}` fills one whole segment, and its name doesn't matter. Where two
  templates match a path, the first to have a literal against a parameter wins.
- A template can't be changed or removed, and calls that were saved under it stay there.
- Retiring a template doesn't retire longer paths: `/invoices` doesn't include `/invoices/{id}`.
- `lines[0].amount` and `lines[].amount` are `lines.amount`, `filter[status]` is `filter.status`, and
  `filter[a.b]` is `filter.a.b`.
- A call counts once for a field, however many parts of it the call names. One that names both
  `contact` and `contact.name` hasn't named `contact` whole.
- Habits are sought in each customer's use of a field through an app, in its use through all its
  apps, in each app's, and in everyone's. So an app can be affected with no customers, if its habit is
  for a different one each time, and a customer can be affected with no app, if it changed apps.
- A partner's customers are counted from its own apps' calls alone.
- A use is abandoned after 100 quiet days, unless a habit awaits it. So is a yearly job that has been
  seen only once.
- A habit needs its silence, in its field and what's nested under it. So other use can hide a yearly
  job.
- Naming a retired field's parent whole is a warning, and doesn't count as affected. Habits are
  sought in an app's calls that name each parent, and in those that name any of one target's parents.
- A call with no fields names nothing, so it counts only for its template.
- A name that's `*` or all digits names what comes before it whole, whatever else the call names. As
  a field's first name, that's the whole template. Except in that warning, and for `*` at the end of a
  target or a replacement, those are ordinary names.
- An app is in `apps_under_broader_templates` only if it called the broader template between that
  one's addition and the target's. Its still earlier calls that the broader one counted are then
  included. By themselves, or with only the target's calls, those raise no warning, since their paths
  are kept.
- Whether a split habit lists an app is asked of each target by itself. So an app that's affected by one
  target can be listed for another.
- Where several users have the same kind of habit, `next_expected` is the latest of theirs.
- A later call never cancels the use that a habit expects next, but it can keep that use from
  renewing the habit. Backdated calls can cancel it, if they show that there was no silence.
- A target's template has to have been added, but its field needn't have been seen.
- A replacement can't be retired by the same proposal, or contain the field that it replaces. One that
  was saved with a wildcard may do either, and is reported on, but can't be saved again as it is.
- A report has 2 GB, whatever the machine has, and a proposal whose report needs more can't be saved.
  A template of more than 64 segments is refused.
- A sign-off is for the targets that there were when its request began. An edit that comes while it's
  being saved counts as coming after it.
- Staff may sign off an app that has never called and has no partner. An app's slash is sent as `%2F`.
  One whose name has a control byte, or a segment that's `.` or `..`, can't be signed off, since the
  server refuses such a path with 400.
- A sign-off's body is checked first, so a bad one gets 400 whether or not the retirement exists.
- Signing and withdrawing ignore `Idempotency-Key`, so a repeat is checked and answered afresh.
- Staff still see a retirement's readiness while it's unannounced, but can't change its sign-offs.
- Whether a customer is outstanding through all its apps is asked of each retired field by itself,
  nested ones included. Its calls that are dated after the last one by an uncleared app are ignored,
  and a cleared app's call on that same day isn't after it.
- A `removal_date` of null is the same as none, so it clears the date.
- The deadlines in the reply to a `PUT` go by the proposal that was sent, and by the other retirements
  as they were when its request began.
- A tie between two other retirements goes by their names' bytes, so `Z` comes before `a`, whichever
  has the closer parent.
- A deadline comes only from its own template, and not from a broader one.
