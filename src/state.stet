// What the server saves. rules.stet says how it may change, and access.stet who may see it.
part access
part rules

import calls
import server/backend { Staff }
import server/members
import server/saved_state { Tx }
import server/store
import ./roles { Role }

// A form shows the message that follows each `where`.
pub type Name = Text
  where not it.is_blank() and it.char_count() <= 100, "Enter a name of up to 100 characters."

pub type Contact = Text where it.char_count() <= 200, "Keep this to 200 characters."

// `zone` names the time zone of the office's clock, such as America/Chicago.
pub data Practice { name: Name, contact: Contact, zone: Text }

// A time in the book. From `opens_at`, when its papers are due, a client who is ready may take it
// from one who isn't.
pub data Slot { accountant_id: Text, opens_at: Moment, starts_at: Moment, ends_at: Moment }

pub fn Slot.minutes(self) -> Int { (@ends_at - @starts_at).ms() / 60_000 }

pub data SlotIndexes { start: store.Index<Moment>, diary: store.Index<(Text, Moment)> }

pub SlotIndexes is store.Indexes<Text, Slot> {
  fn add_keys(edit self, _id: Text, slot: Slot) {
    @start.add(slot.starts_at)
    @diary.add((slot.accountant_id, slot.starts_at))
  }
}

pub type State {
  pub practice: Practice? = none,                      // It's none until an admin has set it up.
  pub names: store.Table<Text, Name> = store.Table(),  // by user id
  pub slots: store.Table<Text, Slot, store.InMemory, SlotIndexes> = store.Table(),
}

pub State is store.Tables

pub State is saved_state.Stored {
  keeps_members = true
  keeps_jobs = true
  staff_role = Role.receptionist.rank()  // The lowest rank for an export that takes `Staff`.

  // This runs after every change, whichever mutation, job or sign-up made it. If a rule is broken,
  // nothing is saved.
  fn rules(before: State, after: State, edit tx: Tx) {
    // A new table won't compile until it's listed here, as a reminder to give it rules.
    State { practice: _, names: _, slots: _ } = after

    keep_office_rules(before, after, edit tx)
    keep_slot_rules(before, after, edit tx)
  }
}

pub const database = saved_state.Database<State>.new()

// Users sign in with an email address that they've shown is theirs. Their session is in a cookie.
pub const store_options: saved_state.Options = saved_state.Options {
  members: members.Options {
    token_transport: :cookie,
    names: :confirmed_emails,
    top_role: Role.admin.rank(),  // so that an admin who leaves can be removed by another
  },
}
