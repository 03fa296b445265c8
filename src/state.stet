// The stored data, and the rules that every change to it follows.
import server/saved_state { Tx }
import server/store
import ./access

pub type Name = Text where not it.is_blank() and it.size <= 200

// A stretch of sea whose noise the team measures.
pub data Area { name: Name }

pub const max_areas = 200

pub type State { pub areas: store.Table<Text, Area> = store.Table() }
pub State is store.Tables

pub const database = saved_state.Database<State>.new()

pub State is saved_state.Stored {
  // This runs after every change. If a rule is broken, nothing is saved.
  fn rules(before: State, after: State, edit tx: Tx) {
    State { areas } = after

    is_scientist = tx.role == access.scientist_role
    plan_is_unchanged = areas.all_changes(before.areas, (_, _, _) => false)
    tx.guard_rule("only a scientist changes the plan", is_scientist or plan_is_unchanged)

    tx.guard_rule("areas fit", areas.size() <= max_areas, message: "There are too many areas.")
  }
}
