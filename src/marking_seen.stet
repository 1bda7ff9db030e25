// Which of their notices a client has seen. One mark covers a notice and all that came before it.
part of state

// The client has read this notice, and so those before it. Ids are in the order that they were
// made.
pub fn State.mark_seen(edit self, tx: Tx, notice_id: Str) {
  if not @notices.has((tx.user_id, notice_id)) { fail calls.not_found() }
  @move_mark(tx.user_id, notice_id)
}

fn State.move_mark(edit self, client_id: Str, notice_id: Str) {
  if notice_id > (@last_seen.get(client_id) else "") { @last_seen.put(client_id, notice_id) }
}

// A client who changes their own time has seen where they stood, so no earlier notice is news.
fn State.mark_all_seen(edit self, client_id: Str) {
  claim identical(self, State { ..old self, last_seen: @last_seen })
  claim @last_seen.differs_only_at(old @last_seen, client_id)

  // The mark ends up at their newest notice, unless it was past that already.
  claim every id: Text {
    if @notices.row((client_id, id)) is not none { id <= (@last_seen.row(client_id) else "") }
  }

  claim @last_seen.row(client_id) == (old @last_seen).row(client_id)
    or (@last_seen.row(client_id) is some(mark)
      and @notices.row((client_id, mark)) is not none
      and mark > ((old @last_seen).row(client_id) else ""))

  if @notices.keys_in(:under(client_id)).last() is some((_, notice_id)) {
    @move_mark(client_id, notice_id)
  }
}
