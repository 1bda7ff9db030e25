// What staff can do to the book for a client. They can't move one, or give their time to another.
import server/backend { Staff, Tx }
import ./state { State }

// For a client who phones or calls in, and has no time to come.
export mutation pencil_in(
  staff: Staff,
  edit db: State,
  edit tx: Tx,
  time_id: Text,
  client_id: Text,
) {
  db.pencil_in_for(staff, edit tx, time_id, client_id)
}

// `client_id` is who the screen showed, so that nobody else's appointment is called off unseen.
export mutation call_off(
  staff: Staff,
  edit db: State,
  edit tx: Tx,
  time_id: Text,
  client_id: Text,
) {
  db.call_off(staff, edit tx, time_id, client_id)
}

export mutation remove_free(staff: Staff, edit db: State, edit tx: Tx, time_ids: List<Text>) {
  db.remove_free(staff, tx, time_ids)
}
