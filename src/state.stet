// The stored data, and the rules that every change to it follows.
import time { Date }
import server/saved_state { Tx }
import server/store
import ./access
import ./hours { Hour }
import ./priority { Period }

pub type Name = Text where not it.is_blank() and it.size <= 200

// A stretch of sea whose noise the team measures.
pub data Area { name: Name }

pub data Priority { name: Name, period: Period }
pub data PriorityIndexes { until: store.Index<Hour> }

pub PriorityIndexes is store.Indexes<(Text, Text), Priority> {
  fn add_keys(edit self, _key: (Text, Text), row: Priority) { @until.add(row.period.until) }
}

// A trip of the boat, which may reach a recorder at any time on that day.
pub data Visit { name: Name, date: Date }

// These quotas bound the work of planning.
pub const max_areas = 200
pub const max_unfinished_priorities = 5_000

pub type State {
  pub areas: store.Table<Text, Area> = store.Table(),

  // The key is the area's id and the priority's.
  pub priorities: store.Table<(Text, Text), Priority, store.InMemory, PriorityIndexes> =
    store.Table(),

  pub visits: store.Table<Text, Visit> = store.Table(),
}

pub State is store.Tables

pub const database = saved_state.Database<State>.new()

pub State is saved_state.Stored {
  // This runs after every change. If a rule is broken, nothing is saved.
  fn rules(before: State, after: State, edit tx: Tx) {
    State { areas, priorities, visits } = after

    is_scientist = tx.role == access.scientist_role
    plan_is_unchanged = areas.all_changes(before.areas, (_, _, _) => false)
      and priorities.all_changes(before.priorities, (_, _, _) => false)
      and visits.all_changes(before.visits, (_, _, _) => false)
    tx.guard_rule("only a scientist changes the plan", is_scientist or plan_is_unchanged)

    tx.guard_rule("areas fit", areas.size() <= max_areas, message: "There are too many areas.")

    priorities_fit = priorities.size() <= before.priorities.size()
      or priorities.all_by(it => it.until).after(hours.containing(tx.now)).count()
        <= max_unfinished_priorities
    tx.guard_rule("priorities fit", priorities_fit, message: "There are too many priorities.")
  }
}
