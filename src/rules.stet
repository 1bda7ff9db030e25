// The rules that every change has to keep. Each is tested as a change is saved, and
// `proved require` also shows that no mutation or job can break it. state.tests breaks each one on
// purpose.
part of state

fn keep_office_rules(before: State, after: State, edit tx: Tx) {
  is_own_name = after.names.all_changes(before.names, (id, _, _) => id == tx.user_id)
  tx.guard_rule(
    "only staff can set someone else's name",
    is_own_name or tx.role >= Role.receptionist.rank(),
  )

  kept_practice = tx.keeps_rule(
    "only an admin can set up the practice",
    after.practice == before.practice or tx.role >= Role.admin.rank(),
  )
  proved require kept_practice
}

fn keep_slot_rules(before: State, after: State, edit tx: Tx) {
  is_posted_properly = after.slots.all_changes(before.slots, (_, old_slot, new_slot) => {
    slot = new_slot else return true
    old_slot is none
      and slot.accountant_id == tx.user_id
      and tx.role >= Role.accountant.rank()
      and tx.now < slot.starts_at
  })

  kept_posting = tx.keeps_rule(
    "an accountant posts their own times, ahead, and they never change",
    is_posted_properly,
  )
  proved require kept_posting
}
