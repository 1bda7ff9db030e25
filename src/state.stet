// What the server saves. rules.stet says how it may change, and access.stet who may see it.
// terms.stet has the words that claims use for it.
part access
part booking
part diary
part held_up_mail
part holding
part knowing
part making_room
part marking_seen
part offering
part reminding
part rule_meanings
part rules
part serving
part standby_rules
part standing_by
part taking
part taking_on
part telling
part telling_rules
part terms

import calls
import time
import server/backend { Staff, User }
import server/jobs
import server/members
import server/private_rows { Private }
import server/saved_state { Tx }
import server/store
import ../share/posting { max_minutes }
import ./checklist { Hold, Opening, Paper, Progress, Standing }
import ./office_clock { OfficeClock, When }
import ./request { Request }
import ./roles { Role }
import ./update_mail { Letter, Letters }

// A form shows the message that follows each `where`.
pub type Name = Text
  where not it.is_blank() and it.char_count() <= 100, "Enter a name of up to 100 characters."

pub type Contact = Text where it.char_count() <= 200, "Keep this to 200 characters."

// `zone` names the time zone of the office's clock, such as America/Chicago.
pub data Practice { name: Name, contact: Contact, zone: Text }

// A time in the book. `due_at` is when its papers are due.
pub data Slot { accountant_id: Text, due_at: Moment, starts_at: Moment, ends_at: Moment }

pub Slot is store.Row { due_at as "opens_at" }

fn Slot.length(self) -> Duration { @ends_at - @starts_at }

pub fn Slot.minutes(self) -> Int { @length().ms() / 60_000 }

pub fn Slot.is_due(self, now: Moment) -> Bool { @due_at <= now }

// From then on nobody can take it, so that its client isn't moved on their way in.
pub fn Slot.closes_at(self) -> Moment { @starts_at - 12h }

pub data SlotIndexes { start: store.Index<Moment>, diary: store.Index<(Text, Moment)> }

pub SlotIndexes is store.Indexes<Text, Slot> {
  fn add_keys(edit self, _id: Text, slot: Slot) {
    @start.add(slot.starts_at)
    @diary.add((slot.accountant_id, slot.starts_at))
  }
}

// A grace is kept with the booking, so it ends when its client leaves that time.
pub data Booking { slot_id: Text, grace_until: Moment? = none }

pub data BookingIndexes { slot: store.Index<Text> }

pub BookingIndexes is store.Indexes<Text, Booking> {
  fn add_keys(edit self, _client_id: Text, booking: Booking) { @slot.add_unique(booking.slot_id) }
}

pub type State {
  pub practice: Practice? = none,                      // It's none until an admin has set it up.
  names: store.Table<Text, Name> = store.Table(),      // by user id
  clients: store.Table<Text, Text> = store.Table(),    // each client's email address, by their id
  accountants: store.Table<Text, ()> = store.Table(),  // the ids of those who are still there
  pub slots: store.Table<Text, Slot, store.InMemory, SlotIndexes> = store.Table(),
  pub checklists: store.Table<Text, Private<List<Paper>>> = store.Table(),  // by client id

  // Each client's latest booking, by their id. So a client can't have two times to come, and the
  // unique index keeps a time from having two clients.
  bookings: store.Table<Text, Booking, store.InMemory, BookingIndexes> = store.Table(),

  // Who had each past time, by its id, if they've booked again since.
  visits: store.Table<Text, Text> = store.Table(),

  notices: store.Table<(Text, Text), Notice> = store.Table(),  // by client id and notice id
  // by client id
  reminders: store.Table<Text, Moment, store.InMemory, ReminderIndexes> = store.Table(),
  last_seen: store.Table<Text, Text> = store.Table(),    // a notice's id, by client id
  standbys: store.Table<Text, Standby> = store.Table(),  // by client id
}

pub State is store.Tables

// A query on the store can't read the accounts, so whatever gives or takes the role of client
// records that here too.
pub fn State.add_client(edit self, id: Str, email: Str) { @clients.put(id, email) }

pub fn State.remove_client(edit self, id: Str) {
  @clients.remove(id)
  @standbys.remove(id)
}

// Likewise, whatever changes an account's role, or disables or enables it, then calls this.
pub fn State.record_if_accountant(edit self, edit tx: Tx, id: Str) {
  is_there = is_working_accountant(tx.members.get(id))
  if is_there == @accountants.has(id) { return }
  to_come = @accountant_times_to_come(id, tx.now)
  if is_there {
    @accountants.put(id, ())
    @tell_holders(edit tx, to_come, :is_back)
    @remind_holders(edit tx, to_come)
  } else {
    @accountants.remove(id)
    @tell_holders(edit tx, to_come, :has_left)
  }
}

pub fn State.is_up_to_date_on(self, member: members.Member) -> Bool {
  @accountants.has(member.id) == is_working_accountant(member)
}

fn is_working_accountant(account: members.Member?) -> Bool {
  account is some(member) and not member.disabled and is_at_least(member.role, :accountant)
}

// While a time's accountant has left, nobody newly gets it.
pub fn State.is_withheld(self, slot: Slot) -> Bool {
  claim result == not @has_accountant(slot)

  not @accountants.has(slot.accountant_id)
}

pub fn State.add_name(edit self, id: Str, name: Name) { @names.insert(id, name) }
pub fn State.set_name(edit self, id: Str, name: Name) { @names.put(id, name) }
pub fn State.remove_name(edit self, id: Str) { @names.remove(id) }

pub fn State.name_if_new(edit self, id: Str, name: Name) {
  if not @names.has(id) { @add_name(id, name) }
}

// The rules and the booking code need any client's papers, whoever is asking. Other modules can't
// call this, and go through `papers_of`.
fn State.saved_papers(self, client_id: Str) -> List<Paper> {
  claim result == @list_of(client_id)

  stored = @checklists.get(client_id) else return []
  stored.read(private_rows.read_as(client_id)) else panic("a list is saved under its owner's id")
}

pub const database = saved_state.Database<State>.new()

// Users sign in with an email address that they've shown is theirs. Their session is in a cookie.
pub const store_options: saved_state.Options = saved_state.Options {
  members: members.Options {
    token_transport: :cookie,
    names: :confirmed_emails,
    top_role: Role.admin.rank(),  // so that an admin who leaves can be removed by another
  },
}
