// The rules that every change has to keep, whichever mutation, job or sign-up made it. Each is
// tested as a change is saved, and `proved require` also shows that no code can break it.
// state.tests breaks each one on purpose.
part of state

pub State is saved_state.Stored {
  keeps_members = true
  keeps_jobs = true
  staff_role = Role.receptionist.rank()  // The lowest rank for an export that takes `Staff`.

  fn rules(before: State, after: State, edit tx: Tx) {
    // A new table won't compile until it's listed here, as a reminder to give it rules.
    State { practice, names, clients: _, slots: _, checklists } = after
    is_staff = tx.role >= Role.receptionist.rank()

    is_own_name = names.all_changes(before.names, (id, _, _) => id == tx.user_id)
    tx.guard_rule("only staff can set someone else's name", is_own_name or is_staff)

    kept_practice = tx.keeps_rule(
      "only an admin can set up the practice",
      practice == before.practice or tx.role >= Role.admin.rank(),
    )
    proved require kept_practice

    kept_posting = tx.keeps_rule(
      "an accountant posts their own times, ahead, and they never change",
      is_posted_properly(before, after, tx),
    )
    proved require kept_posting

    kept_ticks = tx.keeps_rule(
      "only staff can tick a paper off",
      checklists.all_changes(before.checklists, (_, _, _) => is_staff),
    )
    proved require kept_ticks

    kept_lists = tx.keeps_rule(
      "only an accountant decides what's on a list",
      asks_for_the_same(before, after) or tx.role >= Role.accountant.rank(),
    )
    proved require kept_lists
  }
}

fn is_posted_properly(before: State, after: State, tx: Tx) -> Bool {
  after.slots.all_changes(before.slots, (_, old_slot, new_slot) => {
    slot = new_slot else return true
    old_slot is none
      and slot.accountant_id == tx.user_id
      and tx.role >= Role.accountant.rank()
      and tx.now < slot.starts_at
  })
}

fn asks_for_the_same(before: State, after: State) -> Bool {
  after.checklists.all_changes(before.checklists, (id, _, _) => {
    after.saved_papers(id).map(paper => paper.name)
      == before.saved_papers(id).map(paper => paper.name)
  })
}
