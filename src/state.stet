// The stored data, and the rules that it follows. Rows are kept in memory, and each change is
// synced to a log on disk before its response is sent.
import error
import server/saved_state { Tx }
import server/store
import ./access
import ./arrivals { Era }
import ./matcher { Matcher }
import ./retirement { Retirement }
import ./sign_off { SignOff }
import ./tally { Tallies, has_grown }
import ./templates { Template, max_templates }

// What identifies an app, a customer, a partner or a retirement. A customer has the same one in
// every app.
pub type Name = Text where 1 <= it.size <= 200

pub data Partner { apps: List<Text>, key_hash: Text? }

pub data PartnerIndexes { pub app: store.Index<Text>, pub key_hash: store.Index<Text> }

PartnerIndexes is store.Indexes<Text, Partner> {
  fn add_keys(edit self, _name: Text, partner: Partner) {
    for app in partner.apps { @app.add_unique(app) }  // An app has one partner.
    if partner.key_hash is some(hash) { @key_hash.add_unique(hash) }
  }
}

pub type State {
  pub templates: store.Table<Text, Template> = store.Table(),  // by shape

  // By shape: the broader templates that had already counted calls when that one was added. Matched
  // paths aren't kept, so any of those calls that were really its own can't be moved.
  pub counted_under: store.Table<Text, List<Text>> = store.Table(),

  // By shape: the era that its calls are in now. Without a row, that's the first.
  pub eras: store.Table<Text, Era> = store.Table(),

  pub usage: Tallies = store.Table(),  // by template's shape, app, customer and field
  pub unmatched: Tallies = store.Table(),  // early calls, by app, path, customer and field
  pub retirements: store.Table<Text, Retirement> = store.Table(),  // by name
  pub sign_offs: store.Table<(Text, Text), SignOff> = store.Table(),  // by retirement and app
  // by name
  pub partners: store.Table<Text, Partner, store.InMemory, PartnerIndexes> = store.Table(),
}

pub State is store.Tables

pub fn State.matcher(self) -> Matcher {
  claim identical(result.known, @templates.entries().map(row => row.1))

  Matcher.of(@templates.all().values())
}

// The shape of the template that a call to this path counts under, going by today's templates.
pub spec fn State.shape_for(self, path: Str) -> Text? {
  templates.shape_for(@templates.entries().map(row => row.1), path)
}

// Adds a template whose shape is new, and returns the broader ones that have counted calls.
pub fn State.add_template(edit self, template: Template) -> List<Text> {
  position = @templates.size()
  var with_calls = List<Text>()
  for other in @templates.all().values() {
    if not template.takes_paths_from(other) { continue }
    @eras.put(other.shape(), position + 1)
    if @usage.count_under(other.shape()) > 0 { with_calls.push(other.text) }
  }

  // Any narrower templates that there are came before all of its own calls.
  @eras.put(template.shape(), position + 1)
  @templates.insert(template.shape(), Template { ..template, position })
  if not with_calls.is_empty() { @counted_under.insert(template.shape(), with_calls) }
  with_calls
}

// The registered template that this text spells, if there is one.
pub fn State.find_template(self, text: Str) -> Template? {
  @templates.get((try Template.parse(text)).shape())
}

pub fn State.is_announced(self, name: Str) -> Bool {
  @retirements.read(name, stored => stored.is_announced) == true
}

pub const database = saved_state.Database<State>.new()

pub State is saved_state.Stored {
  // Only partners have stored keys, and one may be revoked while its request is running.
  fn check_caller(self, user: saved_state.AppUser, _now: Moment) {
    hash = user.key_hash else return
    if @partners.find(it => it.key_hash, hash) is none { fail error.new(401, code: "key_revoked") }
  }

  fn rules(before: State, after: State, edit tx: Tx) {
    // A new table won't compile until it's listed here. Give it a rule, or write `name: _`.
    State { templates, counted_under, eras, usage, unmatched, retirements, sign_offs, partners } =
      after

    // Usage and retirements refer to templates.
    templates_stay = templates.all_old_rows(before.templates, _ => false)
    kept_templates_stay = tx.keeps_rule("a template is never changed or removed", templates_stay)
    proved require kept_templates_stay

    none_lost = usage.all_changes(before.usage, (_, was, now) => has_grown(was, now))
      and unmatched.all_changes(before.unmatched, (_, was, now) => has_grown(was, now))
    kept_none_lost = tx.keeps_rule("a recorded call is never lost", none_lost)
    proved require kept_none_lost

    // Otherwise a later retirement of the same name would start with apps already cleared.
    none_orphaned = sign_offs.all_changes(
      before.sign_offs,
      (key, _, now) => now is none or retirements.has(key.0),
    )
      and retirements.all_changes(before.retirements, (name, _, now) => {
        now is not none or sign_offs.count_under(name) == 0
      })

    kept_none_orphaned = tx.keeps_rule("a sign-off never outlasts its retirement", none_orphaned)
    proved require kept_none_orphaned

    if access.partner_name(tx.user_id, tx.role) is not none {
      only_its_own = sign_offs.all_changes(before.sign_offs, (key, _, _) => {
        before.is_announced(key.0) and access.may_sign_for(before, tx.user_id, tx.role, key.1)
      })

      tx.guard_rule("a partner signs only for its own apps, and what's announced", only_its_own)

      nothing_else = templates.all_changes(before.templates, (_, _, _) => false)
        and counted_under.all_changes(before.counted_under, (_, _, _) => false)
        and eras.all_changes(before.eras, (_, _, _) => false)
        and usage.all_changes(before.usage, (_, _, _) => false)
        and unmatched.all_changes(before.unmatched, (_, _, _) => false)
        and retirements.all_changes(before.retirements, (_, _, _) => false)
        and partners.all_changes(before.partners, (_, _, _) => false)
      tx.guard_rule("a partner changes nothing but sign-offs", nothing_else)
    }

    // Every call is compared with every template.
    tx.guard_rule(
      "there are at most 5,000 templates",
      templates.size() <= max_templates,
      message: "There are too many templates.",
    )
  }
}
