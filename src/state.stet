// The stored data, and the rules that every change to it has to pass.
import json { Json }
import server/private_rows { Private }
import server/saved_state { Tx }
import server/store
import ./pour { Pour }
import ./safety

pub type Role = engineer | tester | foreman
pub Role is Json

pub data CrewIndexes { member: store.Index<Text> }

pub CrewIndexes is store.Indexes<(Text, Text), Role> {
  fn add_keys(edit self, key: (Text, Text), _role: Role) { @member.add(key.1) }
}

pub type State {
  // A pour is one row, so its trucks and its zones always change together. The row's key and its
  // owner are both the pour's id.
  pub pours: store.Table<Text, Private<Pour>> = store.Table(),

  // By pour and member.
  pub crew: store.Table<(Text, Text), Role, store.InMemory, CrewIndexes> = store.Table(),

  // How many pours each member has planned. Their seats can't be counted for this, since others
  // can add to those.
  pub pours_planned: store.Table<Text, Int> = store.Table(),
}

pub State is store.Tables

pub const database = saved_state.Database<State>.new()

pub State is saved_state.Stored {
  keeps_members = true

  fn rules(before: State, after: State, edit tx: Tx) {
    // A new table won't compile until it's listed here.
    State { pours, crew, pours_planned } = after

    // Each call of `all_changes` takes milliseconds on a large pour, so its rules share two.
    // `read_as` stays out of helpers, since a route could use one of those to read any pour.
    is_safe = pours.all_changes(before.pours, (id, old_row, new_row) => {
      reader = private_rows.read_as(id)

      // A pour is never removed or given to another crew.
      pour = new_row?.read(reader) else return false
      match old_row?.read(reader) {
        some(earlier) => pour.now == max(earlier.now, tx.now)
          and safety.may_replace(earlier, pour)
          and safety.heeds_clock(earlier, pour, tx.now)
        none => pour.now == tx.now and safety.is_new(pour) and safety.has_thin_layers(pour)
      }
    })

    kept_is_safe = tx.keeps_rule("a pour follows safely from the one that was saved", is_safe)
    proved require kept_is_safe

    by_crew = pours.all_changes(before.pours, (id, old_row, new_row) => {
      if not crew.has((id, tx.user_id)) { return false }
      reader = private_rows.read_as(id)
      earlier = old_row?.read(reader) else return true
      pour = new_row?.read(reader) else return false
      before.crew.get((id, tx.user_id)) is some(role) and is_job_of(role, earlier, pour)
    })

    kept_by_crew = tx.keeps_rule("only its crew can change a pour, each in their own job", by_crew)
    proved require kept_by_crew

    // Whoever changes a crew is still its engineer afterward, so a pour is never left without one.
    by_engineer = crew.all_changes(before.crew, ((id, _), _, _) => {
      (before.is_engineer(id, tx.user_id) or not before.pours.has(id))
        and after.is_engineer(id, tx.user_id)
    })

    kept_by_engineer = tx.keeps_rule("only its engineer can change a crew", by_engineer)
    proved require kept_by_engineer

    tx.guard_rule(
      "a crew has at most 100 people",
      crew.all_changes(before.crew, ((id, _), _, _) => crew.count_under(id) <= 100),
      message: "A crew can have at most 100 people.",
    )

    tx.guard_rule(
      "a member plans at most 1,000 pours",
      pours_planned.all_new_values(before.pours_planned, count => count, count => count <= 1_000),
      message: "You can plan at most 1,000 pours.",
    )
  }
}

fn State.is_engineer(self, pour_id: Str, member_id: Str) -> Bool {
  @crew.get((pour_id, member_id)) == :engineer
}

// This judges a change by what it did to the record, and not by the action that its route named.
fn is_job_of(role: Role, before: Pour, after: Pour) -> Bool {
  (role is not :engineer or safety.has_same_deliveries(before, after))
    and (role is :engineer or safety.has_same_engineer_entries(before, after))
    and (role is :tester or safety.has_same_verdicts(before, after))
    and (role is :foreman or safety.has_same_handling(before, after))
}
