// What a client has been told, as they and the staff see it.
import server/backend { Tx, User }
import ./office_clock { OfficeClock, When }
import ./state { Event, State }
import ./wording { Message }

// `needs_notice` is for a change to their time that they haven't yet said they've seen.
// `keeps_time` is for one that's only about its accountant.
pub data Update { key id: Text, at: When, message: Message, needs_notice: Bool, keeps_time: Bool }

// The newest come first.
pub fn updates_of(db: State, clock: OfficeClock, user: User, client_id: Str) -> List<Update> {
  db.told(user, client_id).map(told => Update {
    id: told.id,
    at: clock.when(told.at),
    message: wording.message(told.event, clock),
    needs_notice: told.event.topic() is not :papers and not told.is_seen,
    keeps_time: told.event.topic() is :accountant,
  })
}

export mutation mark_seen(_user: User, edit db: State, edit tx: Tx, update_id: Text) {
  db.mark_seen(tx, update_id)
}
