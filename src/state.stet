// The stored data, and the rules that every change to it has to pass.
import server/saved_state { Tx }
import server/store
import ./errand { Errand }

pub type State { pub errands: store.Table<Text, Errand> = store.Table() }
pub State is store.Tables

pub const database = saved_state.Database<State>.new()

pub State is saved_state.Stored {
  keeps_members = true

  fn rules(before: State, after: State, edit tx: Tx) {
    // A new table won't compile until it's listed here. Give it a rule, or write `name: _`.
    State { errands } = after

    tx.guard_rule(
      "there are at most 100 errands",
      errands.size() <= max(100, before.errands.size()),
      message: "There are too many errands.",
    )
  }
}
