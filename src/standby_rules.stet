// What each rule in rules.stet about standing by asks of a change.
part of state

fn asks_properly(before: State, after: State, tx: Tx) -> Bool {
  after.standbys.all_changes(before.standbys, (id, _, row) => {
    standby = row else return true
    id == tx.user_id
      and not is_at_least(tx.role, :receptionist)
      and after.clients.has(id)
      and standby.asked_at == tx.now
      and before.standbys.all().values().all(other => other.place < standby.place)
  })
}

fn keeps_requests(before: State, after: State, tx: Tx) -> Bool {
  after.standbys.all_changes(before.standbys, (id, old_row, new_row) => {
    (some(standby), none) = (old_row, new_row) else return true
    id == tx.user_id
      or not after.clients.has(id)
      or tx.members.get(id)?.disabled == true
      or before.has_started_since(id, standby.asked_at, tx.now)
      or standby.request.last_day < before.today(tx.now)
  })
}

// This can be broken by changing a client's booking, or by taking them off the list of clients.
fn ends_requests(before: State, after: State, tx: Tx) -> Bool {
  ends_with_time = after.bookings.all_changes(before.bookings, (id, had, has) => {
    standby = after.standbys.get(id) else return true
    has_left = id == tx.user_id
      and not is_at_least(tx.role, :receptionist)
      and before.held_by(id, tx.now) is not none
    had?.slot_id == has?.slot_id
      or not (has_left or before.has_started_since(id, standby.asked_at, tx.now))
  })

  ends_with_role = after.clients.all_changes(before.clients, (id, _, email) => {
    email is not none or not after.standbys.has(id)
  })

  ends_with_time and ends_with_role
}
