// What each rule in rules.stet about notices and reminders asks of a change.
part of state

fn keeps_notices(before: State, after: State) -> Bool {
  after.notices.all_old_rows(before.notices, _ => false)
}

fn marks_seen_properly(before: State, after: State, tx: Tx) -> Bool {
  after.last_seen.all_changes(before.last_seen, (id, old_mark, new_mark) => {
    notice_id = new_mark else return false
    id == tx.user_id and after.notices.has((id, notice_id)) and notice_id > (old_mark else "")
  })
}
