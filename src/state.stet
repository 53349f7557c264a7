// The stored data, and the rules that every change to it has to follow.
import server/saved_state
import server/store
import ./layout { Name }
import ./rejection { Rejection }

const max_layouts = 10_000

data LayoutText { text: Text }

pub type State {
  layouts: store.Table<Text, LayoutText, store.OnDisk> = store.Table(max_rows: max_layouts),
}

pub State is store.Tables

pub const database = saved_state.Database<State>.new()

pub State is saved_state.Stored {
  // This runs after every change, and nothing is saved if a rule is broken.
  fn rules(before: State, after: State, edit tx: saved_state.Tx) {
    tx.guard_rule("a layout never changes", after.layouts.all_old_rows(before.layouts, _ => false))
  }
}

// Adding the same layout again does nothing, so a client may retry.
pub fn State.add_layout(edit self, name: Name, text: Str) fails Rejection {
  _ = layout.parse(text) catch mistake { fail Rejection.layout(mistake) }
  match @layouts.get(name) {
    none => @layouts.insert(name, LayoutText { text })
    some(saved) => if saved.text != text { fail Rejection.exists }
  }
}
