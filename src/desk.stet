// What staff can do to the book for a client. They can't move one, or give their time to another.
import server/backend { Staff, Tx }
import ./state { State }

// For a client who phones or calls in, and has no time to come.
export mutation pencil_in(
  staff: Staff,
  edit db: State,
  edit tx: Tx,
  time_id: Text,
  client_id: Text,
) {
  claim succeeds
    == ((old db).is_client(client_id)
      and (old db).is_free(time_id, tx.now)
      and (old db).client_time_to_come(client_id, tx.now) is none)
  claim if succeeds {
    db.holds(client_id, time_id) and db.rebooks_only(old db, client_id)
  }

  db.pencil_in_for(staff, edit tx, time_id, client_id)
}

// `client_id` is who the screen showed, so that nobody else's appointment is called off unseen.
export mutation call_off(
  staff: Staff,
  edit db: State,
  edit tx: Tx,
  time_id: Text,
  client_id: Text,
) {
  claim succeeds == ((old db).holds(client_id, time_id) and (old db).is_ahead(time_id, tx.now))
  claim if succeeds {
    db.slots.row(time_id) is none and db.rebooks_only(old db, client_id)
  }

  db.call_off(staff, edit tx, time_id, client_id)
}

export mutation remove_free(staff: Staff, edit db: State, edit tx: Tx, time_ids: List<Text>) {
  db.remove_free(staff, tx, time_ids)
}
