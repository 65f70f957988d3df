// The stored data, and the rules that every change to it has to pass.
import server/saved_state { Tx }
import server/store
import ./access
import ./topics { Topics }

pub type State { pub topics: Topics = store.Table() }
pub State is store.Tables

pub const database = saved_state.Database<State>.new()

pub State is saved_state.Stored {
  keeps_members = true

  fn rules(before: State, after: State, edit tx: Tx) {
    // A new table won't compile until it's listed here.
    State { topics } = after

    by_moderator = topics.all_changes(before.topics, (_, _, _) => access.is_by_moderator(tx))
    tx.guard_rule("only a moderator changes the topic tree", by_moderator)
  }
}
