// Proves that no reply to a client depends on who the other clients are. Each function makes the
// same call on two states that look alike to the caller (knowing.stet), and compares the replies,
// or the refusals. Nothing calls them. Add each new export that a client can use.
import calls { Edit }
import server/backend { Now, Tx, User }
import ./account
import ./appointment
import ./practice
import ./request { Request }
import ./standby
import ./state { Promise, State }
import ./updates

type Outcome<T, E> = replied(T) | refused(E)

fn outcome<T, E>(call: fn() -> T fails E) -> Outcome<T, E> {
  :replied(call() catch refusal { return :refused(refusal) })
}

// ## Queries

pub fn me_tells_nothing(a: State, b: State, user: User, now: Now) -> ProofOnly<Bool> fails nothing {
  proved require a.looks_like(b, user.id, now)
  claim result

  in_a = outcome(() => account.me(user, a))
  in_b = outcome(() => account.me(user, b))
  proof_only(identical(in_a, in_b))
}

pub fn details_tell_nothing(a: State, b: State, user: User, now: Now) -> ProofOnly<Bool>
    fails nothing {
  proved require a.looks_like(b, user.id, now)
  claim result

  in_a = outcome(() => practice.details(user, a))
  in_b = outcome(() => practice.details(user, b))
  proof_only(identical(in_a, in_b))
}

pub fn mine_tells_nothing(a: State, b: State, user: User, now: Now) -> ProofOnly<Bool>
    fails nothing {
  proved require a.looks_like(b, user.id, now)
  claim result

  proof state.same_file_is_told_the_same(a, b, user)
  in_a = outcome(() => appointment.mine(user, a, now))
  in_b = outcome(() => appointment.mine(user, b, now))
  proof_only(identical(in_a, in_b))
}

pub fn choices_tell_nothing(a: State, b: State, user: User, now: Now) -> ProofOnly<Bool>
    fails nothing {
  proved require a.looks_like(b, user.id, now)
  claim result

  proof state.same_book_offers_the_same(a, b, user, now)
  in_a = outcome(() => appointment.choices(user, a, now))
  in_b = outcome(() => appointment.choices(user, b, now))
  proof_only(identical(in_a, in_b))
}

pub fn accountants_tell_nothing(a: State, b: State, user: User, now: Now) -> ProofOnly<Bool>
    fails nothing {
  proved require a.looks_like(b, user.id, now)
  claim result

  in_a = outcome(() => standby.accountants(user, a))
  in_b = outcome(() => standby.accountants(user, b))
  proof_only(identical(in_a, in_b))
}

// ## Changes

// A state, and a change that's being made to it. Each has its own Tx, since that has the accounts.
pub data World { db: State, tx: Tx }

spec fn are_alike(a: World, b: World) -> Bool {
  (a.tx.user_id, a.tx.role, a.tx.now) == (b.tx.user_id, b.tx.role, b.tx.now)
    and a.db.looks_like(b.db, a.tx.user_id, a.tx.now)
}

// This is true afterward too, so a change copies nothing of another's to where its caller can read
// it.
spec fn have_same_file(a: World, b: World) -> Bool { a.db.has_same_file(b.db, a.tx.user_id) }

pub fn penciling_tells_nothing(
  edit a: World,
  edit b: World,
  user: User,
  time_id: Text,
  instead_of: Text?,
  promise: Promise,
) -> ProofOnly<Bool> fails nothing {
  proved require are_alike(a, b)
  claim result

  in_a =
    outcome(() => appointment.pencil_in(user, edit a.db, edit a.tx, time_id, instead_of, promise))
  in_b =
    outcome(() => appointment.pencil_in(user, edit b.db, edit b.tx, time_id, instead_of, promise))
  proof_only(identical(in_a, in_b) and (in_a is :refused(_) or have_same_file(a, b)))
}

pub fn taking_tells_nothing(
  edit a: World,
  edit b: World,
  user: User,
  time_id: Text,
  instead_of: Text?,
  promise: Promise,
) -> ProofOnly<Bool> fails nothing {
  proved require are_alike(a, b)
  claim result

  in_a =
    outcome(() => appointment.take_over(user, edit a.db, edit a.tx, time_id, instead_of, promise))
  in_b =
    outcome(() => appointment.take_over(user, edit b.db, edit b.tx, time_id, instead_of, promise))

  // These steps shorten the proof's search.
  prove (in_a is :replied(_)) == (in_b is :replied(_))
  prove if in_a is :replied(_) and in_b is :replied(_) { a.db.has_same_request(b.db, a.tx.user_id) }
  prove if in_a is :replied(_) and in_b is :replied(_) { have_same_file(a, b) }
  proof_only(identical(in_a, in_b) and (in_a is :refused(_) or have_same_file(a, b)))
}

pub fn giving_up_tells_nothing(
  edit a: World,
  edit b: World,
  user: User,
  time_id: Text,
) -> ProofOnly<Bool> fails nothing {
  proved require are_alike(a, b)
  claim result

  in_a = outcome(() => appointment.give_up(user, edit a.db, edit a.tx, time_id))
  in_b = outcome(() => appointment.give_up(user, edit b.db, edit b.tx, time_id))
  proof_only(identical(in_a, in_b) and (in_a is :refused(_) or have_same_file(a, b)))
}

pub fn asking_tells_nothing(
  edit a: World,
  edit b: World,
  user: User,
  change: Edit<Request?>,
) -> ProofOnly<Bool> fails nothing {
  proved require are_alike(a, b) and user.id == a.tx.user_id
  claim result

  in_a = outcome(() => standby.ask(user, edit a.db, edit a.tx, change))
  in_b = outcome(() => standby.ask(user, edit b.db, edit b.tx, change))
  proof_only(identical(in_a, in_b) and (in_a is :refused(_) or have_same_file(a, b)))
}

pub fn withdrawing_tells_nothing(edit a: World, edit b: World, user: User) -> ProofOnly<Bool>
    fails nothing {
  proved require are_alike(a, b)
  claim result

  in_a = outcome(() => standby.withdraw(user, edit a.db, edit a.tx))
  in_b = outcome(() => standby.withdraw(user, edit b.db, edit b.tx))
  proof_only(identical(in_a, in_b) and (in_a is :refused(_) or have_same_file(a, b)))
}

pub fn marking_tells_nothing(
  edit a: World,
  edit b: World,
  user: User,
  update_id: Text,
) -> ProofOnly<Bool> fails nothing {
  proved require are_alike(a, b)
  claim result

  in_a = outcome(() => updates.mark_seen(user, edit a.db, edit a.tx, update_id))
  in_b = outcome(() => updates.mark_seen(user, edit b.db, edit b.tx, update_id))
  proof_only(identical(in_a, in_b) and (in_a is :refused(_) or have_same_file(a, b)))
}

pub fn renaming_tells_nothing(
  edit a: State,
  edit b: State,
  user: User,
  now: Now,
  name: Edit<account.UserName>,
) -> ProofOnly<Bool> fails nothing {
  proved require a.looks_like(b, user.id, now)
  claim result

  in_a = outcome(() => account.rename(user, edit a, name))
  in_b = outcome(() => account.rename(user, edit b, name))
  proof_only(identical(in_a, in_b) and a.looks_like(b, user.id, now))
}
