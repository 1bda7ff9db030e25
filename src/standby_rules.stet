// What each rule in rules.stet about standing by asks of a change.
part of state

fn asks_properly(before: State, after: State, tx: Tx) -> Bool {
  after.standbys.all_changes(before.standbys, (id, _, row) => {
    standby = row else return true
    id == tx.user_id
      and not is_at_least(tx.role, :receptionist)
      and after.clients.has(id)
      and standby.asked_at == tx.now
      and before.standbys.all().values().all(other => other.place < standby.place)
  })
}
