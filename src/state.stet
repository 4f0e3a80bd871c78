// What the server saves, and the rules that it follows. Rows are held in memory, and each change is
// synced to a log on disk before the reply is sent.
import unicode
import server/members
import server/saved_state
import server/store
import ../share/bridge_label { BridgeLabel }
import ../share/limits { Rating }
import ./roles { Role }

// A form shows the message that follows each `where`.
pub type UserName = Text
  where not it.is_blank() and it.char_count() <= 100, "Enter a name of up to 100 characters."

pub type Reason = Text
  where not it.is_blank() and it.char_count() <= 300, "Give a reason, in up to 300 characters."

// One setting of a bridge's limits. Serials count up across all bridges, so they put changes in
// order even if the clock is set back.
pub data Revision { serial: Int, rating: Rating, reason: Reason, engineer_id: Text, at: Moment }

// Revisions go from the oldest to the current one.
pub data Bridge { label: BridgeLabel, revisions: List<Revision> } where revisions.size > 0

pub fn Bridge.latest(self) -> read Revision { @revisions[@revisions.size - 1] }

pub data BridgeIndexes { number: store.Index<Text> }

pub BridgeIndexes is store.Indexes<Text, Bridge> {
  fn add_keys(edit self, _id: Text, bridge: Bridge) {
    @number.add_unique(unicode.name_key(bridge.label.number))
  }
}

pub type State {
  // By user id. Show these to others, and not email addresses.
  pub names: store.Table<Text, UserName> = store.Table(),
  pub bridges: store.Table<Text, Bridge, store.InMemory, BridgeIndexes> = store.Table(),  // by id
  pub last_serial: Int = 0,
}

pub State is store.Tables

pub const database = saved_state.Database<State>.new()

// Users sign in with an email address that they've shown is theirs. Their session is in a cookie.
pub const store_options: saved_state.Options = saved_state.Options {
  members: members.Options {
    token_transport: :cookie,
    names: :confirmed_emails,
    // So that an admin who leaves can be removed by another.
    top_role: Role.admin.rank(),
  },
}

pub State is saved_state.Stored {
  keeps_members = true
  keeps_jobs = true
  staff_role = Role.admin.rank()  // The lowest rank for an export that takes `Staff`.

  // This runs after every change, whichever mutation, job or sign-up made it. If a rule is broken,
  // nothing is saved. `stet prove` shows that no mutation breaks one that has a `proved require`.
  fn rules(before: State, after: State, edit tx: saved_state.Tx) {
    // A new table won't compile until it's listed here. Give it a rule, or write `name: _`.
    State { names, bridges, last_serial: _ } = after

    only_own_name = names.all_changes(before.names, (member_id, _, _) => member_id == tx.user_id)
    tx.guard_rule(
      "only an admin can set someone else's name",
      only_own_name or tx.role >= Role.admin.rank(),
    )

    by_engineer = bridges.all_changes(before.bridges, (_, _, _) => tx.role == Role.engineer.rank())
    kept_by_engineer = tx.keeps_rule("only an engineer can add or change a bridge", by_engineer)
    proved require kept_by_engineer

    is_recorded =
      bridges.all_changes(before.bridges, (_, was, now) => keeps_record(was, now, tx.user_id))
    kept_record =
      tx.keeps_rule("each change of limits stays on record, under its engineer", is_recorded)
    proved require kept_record
  }
}

// Whether the bridge is still there with all its revisions, and any new one is this user's.
fn keeps_record(was: Bridge?, now: Bridge?, user_id: Str) -> Bool {
  bridge = now else return false
  earlier = was?.revisions else []
  earlier.size <= bridge.revisions.size
    and bridge.revisions[..earlier.size] == earlier
    and bridge.revisions[earlier.size..].all(revision => revision.engineer_id == user_id)
}
