// The stored data, and the rules that it follows. Rows are kept in memory, and each change is
// synced to a log on disk before its response is sent.
import server/saved_state { Tx }
import server/store
import ./templates { Template }

pub type State {
  pub templates: store.Table<Text, Template> = store.Table(),  // by shape
}

pub State is store.Tables

pub const database = saved_state.Database<State>.new()

pub State is saved_state.Stored {
  fn rules(before: State, after: State, edit tx: Tx) {
    // A new table won't compile until it's listed here. Give it a rule, or write `name: _`.
    State { templates } = after

    // Usage and retirements refer to templates.
    templates_stay = templates.all_old_rows(before.templates, _ => false)
    tx.guard_rule("a template is never changed or removed", templates_stay)

    // Every call is compared with every template.
    tx.guard_rule(
      "there are at most 5,000 templates",
      templates.size() <= 5000,
      message: "There are too many templates.",
    )
  }
}
