// What staff and admins do to other people's accounts. Each can change those of a lower rank, and
// admins can also demote or disable each other. Nobody can change their own, so an admin is always
// left.
//
// Nothing here sets a password or an address, since whoever can do that can sign in as anyone, and
// read what's private to them. People choose their own passwords, by a link that's mailed to them.
import calls
import unicode
import server/backend { After, Staff, Tx, User }
import server/members
import server/password_reset
import server/rules
import ./account { UserName }
import ./account_mail
import ./roles
import ./roles { Role }
import ./state { database, State }

// If the role went to whoever joined first, a stranger could take over a new server. If no admin
// can sign in, a new ADMIN_EMAIL adds another, who can then disable the old ones.
pub fn add_first_admin() {
  members.add_admin_from_env_with(
    "ADMIN_EMAIL",
    "ADMIN_PASSWORD",
    database,
    Role.admin.rank(),
    (draft, admin) => { draft.state.add_name(admin.id, "Admin") },
  )
}

// This covers the first admin, and accounts that an earlier build saved or changed. An ordinary
// start saves nothing, so it works on a full disk.
pub fn record_accountants() {
  for member in database.members().list().items {
    if database.state().is_up_to_date_on(member) { continue }
    database.change(rules.no_caller(), (db, tx) => db.record_if_accountant(edit tx, member.id))
  }
}

pub data Person {
  key id: Text,
  name: Text,
  email: Text,
  role: Role,
  is_invited: Bool,
  is_disabled: Bool,
  may_change: Bool,
}

export query list(staff: Staff) -> List<Person> {
  database.members().list().items.map(member => Person {
    id: member.id,
    name: database.state().name_of(staff, member.id),
    email: member.name,
    role: roles.with_rank(member.role),
    is_invited: member.invited,
    is_disabled: member.disabled,
    may_change: member.role < staff.role
      or (member.role == staff.role and staff.role >= Role.admin.rank() and member.id != staff.id),
  })
}

// Adds a member, and mails them a link. Until they've used it, inviting them again sends a new one.
// Checking the mail settings needs a port, which a transaction can't use. So this returns `After`,
// and Invitation's `save` is the transaction.
export mutation invite(_: Staff, name: UserName, email: Text, role: Role) -> After<Invitation, ()> {
  account_mail.check_can_send()
  After(Invitation { name, email, role })
}

data Invitation { name: UserName, email: Text, role: Role }

Invitation is backend.Change {
  fn save(self, staff: Staff, edit db: State, edit tx: Tx) {
    if @role is not :client { state.permit(staff, :run_practice) }
    if tx.members.by_name(@email) is some(holder) and holder.invited {
      check_is_same_person(db.name_of(staff, holder.id), @name)
    }

    member = password_reset.invite(edit tx, @email, members.as_staff(staff), database)

    // Someone who is invited again has a role already.
    if member.role != @role.rank() { state.permit(staff, :run_practice) }
    members.set_role(edit tx, member.id, @role.rank(), members.as_staff(staff), database)
    db.name_if_new(member.id, @name)
    record_role(edit db, edit tx, staff, member.id, @role)
  }
}

// Whoever opens the link gets the file that's under its address.
fn check_is_same_person(invited_name: Str, name: Str) {
  if unicode.name_key(invited_name) != unicode.name_key(name) {
    fail calls.invalid(
      "{invited_name} has been invited at that address. Each person needs their own.",
      field: "email",
    )
  }
}

// Removes someone who hasn't accepted, which ends their link and frees their address.
export mutation withdraw(staff: Staff, edit db: State, edit tx: Tx, id: Text) {
  members.withdraw_invitation(edit tx, id, members.as_staff(staff), database)
  if db.has_file(staff, id) {
    fail calls.invalid("The practice has begun a file on them. Disable their account instead.")
  }

  db.remove_name(id)
  db.remove_client(id)
  db.record_if_accountant(edit tx, id)
}

export mutation set_role(staff: Staff, edit db: State, edit tx: Tx, id: Text, role: Role) {
  state.permit(staff, :run_practice)
  members.set_role(edit tx, id, role.rank(), members.as_staff(staff), database)
  record_role(edit db, edit tx, staff, id, role)
}

// Inviting someone again can change their role too, and the desk may have booked them by then.
fn record_role(edit db: State, edit tx: Tx, staff: Staff, id: Str, role: Role) {
  if role is not :client and db.client_time(User.of_staff(staff), id, tx.now) is not none {
    fail calls.invalid("They have an appointment as a client. Call that off first.")
  }

  member = tx.members.get(id) else fail calls.not_found()
  if role is :client { db.add_client(id, member.name) } else { db.remove_client(id) }
  db.record_if_accountant(edit tx, id)
}

// For someone who has left. They're signed out and can't sign in, and their rows stay.
export mutation set_disabled(
  staff: Staff,
  edit db: State,
  edit tx: Tx,
  id: Text,
  is_disabled: Bool,
) {
  if is_disabled {
    members.disable(edit tx, id, members.as_staff(staff), database)
  } else {
    members.enable(edit tx, id, members.as_staff(staff), database)
  }

  db.record_if_accountant(edit tx, id)
  db.end_request_if_disabled(tx, id)
}
