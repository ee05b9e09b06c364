// The stored data, and the rules that it follows. Rows are kept in memory, and each change is
// synced to a log on disk before its response is sent.
import error
import server/saved_state { Tx }
import server/store
import ./access
import ./arrivals { Arrivals }
import ./days { Day, DaySet }
import ./matcher { Matcher }
import ./retirement { Retirement }
import ./sign_off { SignOff }
import ./templates { Template }

// What identifies an app, a customer, a partner or a retirement. A customer has the same one in
// every app.
pub type Name = Text where 1 <= it.size <= 200

const max_templates = 5000

// One customer's use of one field through one app, including its use of what's nested under it.
// `layers` has the same days again, split up as the warning about parents needs them, and
// `arrivals` has their eras.
pub data Tally { calls: Size, days: DaySet, layers: List<Layer>, arrivals: Arrivals }

// The days of the calls that named the field whole, or else of those that didn't. An old layer has
// all that was saved before there were layers, and is whole if any of it was.
pub data Layer { is_old: Bool, is_whole: Bool, days: DaySet }

// When a call arrived. A template's calls are in a new era each time that one is added which takes
// paths from it. The era's number is how many templates there are then, so a call came before such
// a template just if its era is at most that one's `position`.
pub type Era = Size
pub const first_era = 1
pub const old_era = 0  // that of the calls in an old layer

fn Layer.is_like(self, other: Layer) -> Bool {
  @is_old == other.is_old and @is_whole == other.is_whole
}

pub Tally is store.Row {
  version = 3
  fn upgrade(take old: TallyV2) -> Tally {
    var layers = List<Layer>()
    for LayerV2 { era, is_whole, days } in old.layers {
      add_layer(edit layers, Layer { is_old: era == old_era, is_whole, days })
    }

    first = old.layers.first()?.era else old_era
    kept = old.days.latest(arrivals.kept_days)
    eras: List<Era> = kept.map(day => {
      era = old.layers.first_where(layer => layer.days.contains(day))?.era else first

      // Eras are only compared with positions, so any later one would mean the same as this.
      min(era, max_templates)
    })

    Tally { calls: old.calls, days: old.days, layers, arrivals: Arrivals.of(first, kept, eras) }
  }
}

// Each era had its own layers, and those were in order.
data TallyV2 { calls: Size, days: DaySet, layers: List<LayerV2> }

data LayerV2 { era: Era, is_whole: Bool, days: DaySet }

pub TallyV2 is store.Row {
  version = 2
  fn upgrade(take old: TallyV1) -> TallyV2 {
    layer = LayerV2 { era: old_era, is_whole: old.is_used_whole, days: old.days }
    TallyV2 { calls: old.calls, days: old.days, layers: [layer] }
  }
}

// `is_used_whole` is true if any of the calls named the field whole.
data TallyV1 { calls: Size, days: DaySet, is_used_whole: Bool }
pub TallyV1 is store.Row

pub fn Tally.of_call(day: Day, era: Era, is_whole: Bool) -> Tally {
  layer = Layer { is_old: false, is_whole, days: DaySet.of(day) }
  Tally { calls: 1, days: DaySet.of(day), layers: [layer], arrivals: Arrivals { first: era } }
}

pub fn Tally.add_call(edit self, day: Day, era: Era, is_whole: Bool) {
  claim @calls == old @calls + 1
  claim every other: Int { @days.has(other) == ((old @days).has(other) or other == day) }
  claim is_grown(old self, self)

  // A day has the era of its first call.
  claim @arrivals.first == old @arrivals.first and every other: Day {
    if @days.is_among_latest(other, arrivals.kept_days) {
      @arrivals.era_on(other)
        == if (old @days).has(other) { (old @arrivals).era_on(other) } else { era }
    }
  }

  is_new = not @days.contains(day)
  @add(Tally.of_call(day, era, is_whole))
  if is_new { @arrivals.add(@days, day, era) }
}

// This leaves out the other's eras. They're only ever read from a stored tally, and not from a sum.
pub fn Tally.add(edit self, other: Tally) {
  claim @calls == old @calls + other.calls
  claim every day: Int {
    @days.has(day) == ((old @days).has(day) or other.days.has(day))
  }

  claim keeps_layers(old @layers, @layers) and identical(@arrivals, old @arrivals)
  claim every is_old: Bool, is_whole: Bool, day: Int {
    had_call(@layers, is_old, is_whole, day)
      == (had_call(old @layers, is_old, is_whole, day)
        or had_call(other.layers, is_old, is_whole, day))
  }

  @calls += other.calls
  @days.add_all(other.days)
  for done, layer in other.layers {
    invariant keeps_layers(old @layers, @layers)
    invariant every is_old: Bool, is_whole: Bool, day: Int {
      had_call(@layers, is_old, is_whole, day)
        == (had_call(old @layers, is_old, is_whole, day)
          or had_call(other.layers[..done], is_old, is_whole, day))
    }

    add_layer(edit @layers, layer)
  }
}

// Whether there was a call of this kind on this day.
spec fn had_call(layers: [Layer], is_old: Bool, is_whole: Bool, day: Int) -> Bool {
  any layer in layers {
    layer.is_old == is_old and layer.is_whole == is_whole and layer.days.has(day)
  }
}

fn add_layer(edit layers: List<Layer>, new: Layer) {
  claim keeps_layers(old layers, layers)
  claim every is_old: Bool, is_whole: Bool, day: Int {
    had_call(layers, is_old, is_whole, day)
      == (had_call(old layers, is_old, is_whole, day)
        or (new.is_old == is_old and new.is_whole == is_whole and new.days.has(day)))
  }

  match layers.find_where(layer => layer.is_like(new)) {
    some(at) => layers[at].days.add_all(new.days)
    none => layers.push(new)
  }
}

// Each layer is still in its place, with all of its days.
fn keeps_layers(earlier: [Layer], later: [Layer]) -> Bool {
  earlier.size <= later.size and every at, layer in earlier {
    later[at].is_like(layer) and later[at].days.has_all(layer.days)
  }
}

pub type Tallies = store.Table<(Text, Text, Text, Text), Tally>
pub type TallyKey = (Text, Text, Text, Text)

pub spec fn count_in(tallies: Tallies, key: TallyKey) -> Int { tallies.row(key)?.calls else 0 }

pub spec fn has_day(tallies: Tallies, key: TallyKey, day: Int) -> Bool {
  tallies.row(key) is some(tally) and tally.days.has(day)
}

pub data Partner { apps: List<Text>, key_hash: Text? }

pub data PartnerIndexes { pub app: store.Index<Text>, pub key_hash: store.Index<Text> }

PartnerIndexes is store.Indexes<Text, Partner> {
  fn add_keys(edit self, _name: Text, partner: Partner) {
    for app in partner.apps { @app.add_unique(app) }  // An app has one partner.
    if partner.key_hash is some(hash) { @key_hash.add_unique(hash) }
  }
}

pub type State {
  pub templates: store.Table<Text, Template> = store.Table(),  // by shape

  // By shape: the broader templates that had already counted calls when that one was added. Matched
  // paths aren't kept, so any of those calls that were really its own can't be moved.
  pub counted_under: store.Table<Text, List<Text>> = store.Table(),

  // By shape: the era that its calls are in now. Without a row, that's the first.
  pub eras: store.Table<Text, Era> = store.Table(),

  pub usage: Tallies = store.Table(),  // by template's shape, app, customer and field
  pub unmatched: Tallies = store.Table(),  // by app, path, customer and field
  pub retirements: store.Table<Text, Retirement> = store.Table(),  // by name
  pub sign_offs: store.Table<(Text, Text), SignOff> = store.Table(),  // by retirement and app
  // by name
  pub partners: store.Table<Text, Partner, store.InMemory, PartnerIndexes> = store.Table(),
}

pub State is store.Tables

pub fn State.matcher(self) -> Matcher {
  claim identical(result.known, @templates.entries().map(row => row.1))

  Matcher.of(@templates.all().values())
}

// The shape of the template that a call to this path counts under, going by today's templates.
pub spec fn State.shape_for(self, path: Str) -> Text? {
  templates.shape_for(@templates.entries().map(row => row.1), path)
}

// Adds a template whose shape is new, and returns the broader ones that have counted calls.
pub fn State.add_template(edit self, template: Template) -> List<Text> {
  position = @templates.size()
  var with_calls = List<Text>()
  for other in @templates.all().values() {
    if not template.takes_paths_from(other) { continue }
    @eras.put(other.shape(), position + 1)
    if @usage.count_under(other.shape()) > 0 { with_calls.push(other.text) }
  }

  // Any narrower templates that there are came before all of its own calls.
  @eras.put(template.shape(), position + 1)
  @templates.insert(template.shape(), Template { ..template, position })
  if not with_calls.is_empty() { @counted_under.insert(template.shape(), with_calls) }
  with_calls
}

// The registered template that this text spells, if there is one.
pub fn State.find_template(self, text: Str) -> Template? {
  @templates.get((try Template.parse(text)).shape())
}

pub fn State.is_announced(self, name: Str) -> Bool {
  @retirements.read(name, stored => stored.is_announced) == true
}

pub const database = saved_state.Database<State>.new()

pub State is saved_state.Stored {
  // Only partners have stored keys, and one may be revoked while its request is running.
  fn check_caller(self, user: saved_state.AppUser, _now: Moment) {
    hash = user.key_hash else return
    if @partners.find(it => it.key_hash, hash) is none { fail error.new(401, code: "key_revoked") }
  }

  fn rules(before: State, after: State, edit tx: Tx) {
    // A new table won't compile until it's listed here. Give it a rule, or write `name: _`.
    State { templates, counted_under, eras, usage, unmatched, retirements, sign_offs, partners } =
      after

    // Usage and retirements refer to templates.
    templates_stay = templates.all_old_rows(before.templates, _ => false)
    kept_templates_stay = tx.keeps_rule("a template is never changed or removed", templates_stay)
    proved require kept_templates_stay

    none_lost = usage.all_changes(before.usage, (_, was, now) => has_grown(was, now))
      and unmatched.all_changes(before.unmatched, (_, was, now) => has_grown(was, now))
    kept_none_lost = tx.keeps_rule("a recorded call is never lost", none_lost)
    proved require kept_none_lost

    // Otherwise a later retirement of the same name would start with apps already cleared.
    none_orphaned = sign_offs.all_changes(
      before.sign_offs,
      (key, _, now) => now is none or retirements.has(key.0),
    )
      and retirements.all_changes(before.retirements, (name, _, now) => {
        now is not none or sign_offs.count_under(name) == 0
      })

    kept_none_orphaned = tx.keeps_rule("a sign-off never outlasts its retirement", none_orphaned)
    proved require kept_none_orphaned

    if access.partner_name(tx.user_id, tx.role) is not none {
      only_its_own = sign_offs.all_changes(before.sign_offs, (key, _, _) => {
        before.is_announced(key.0) and access.may_sign_for(before, tx.user_id, tx.role, key.1)
      })

      tx.guard_rule("a partner signs only for its own apps, and what's announced", only_its_own)

      nothing_else = templates.all_changes(before.templates, (_, _, _) => false)
        and counted_under.all_changes(before.counted_under, (_, _, _) => false)
        and eras.all_changes(before.eras, (_, _, _) => false)
        and usage.all_changes(before.usage, (_, _, _) => false)
        and unmatched.all_changes(before.unmatched, (_, _, _) => false)
        and retirements.all_changes(before.retirements, (_, _, _) => false)
        and partners.all_changes(before.partners, (_, _, _) => false)
      tx.guard_rule("a partner changes nothing but sign-offs", nothing_else)
    }

    // Every call is compared with every template.
    tx.guard_rule(
      "there are at most 5,000 templates",
      templates.size() <= max_templates,
      message: "There are too many templates.",
    )
  }
}

// A prediction rests on a tally's days, and a warning on its layers and eras, so those count too.
fn has_grown(was: Tally?, now: Tally?) -> Bool {
  claim result == is_grown(was, now)

  earlier = was else return true
  later = now else return false
  later.calls >= earlier.calls
    and later.days.has_all(earlier.days)
    and keeps_layers(earlier.layers, later.layers)
    and later.arrivals.keeps(later.days, earlier.arrivals, earlier.days)
}

pub spec fn is_grown(was: Tally?, now: Tally?) -> Bool {
  opaque

  claim if was is none { result }

  earlier = was else return true
  later = now else return false
  later.calls >= earlier.calls
    and (every day: Int {
      if earlier.days.has(day) { later.days.has(day) }
    })
    and keeps_layers(earlier.layers, later.layers)
    and later.arrivals.first == earlier.arrivals.first
    and every day: Day {
      if earlier.days.has(day) and later.days.is_among_latest(day, arrivals.kept_days) {
        later.arrivals.era_on(day) == earlier.arrivals.era_on(day)
      }
    }
}

pub proof fn growth_adds_up() {
  claim every tally: Tally? { is_grown(tally, tally) }
  claim every a: Tally?, b: Tally?, c: Tally? {
    if is_grown(a, b) and is_grown(b, c) { is_grown(a, c) }
  }
}
