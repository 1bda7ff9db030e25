// The line of clients who are standing by, and how a request begins and ends.
part of state

// A lower `place` is further ahead in line.
data Standby { request: Request, place: Int, asked_at: Moment }

fn State.today(self, now: Moment) -> time.Date { OfficeClock(@practice).when(now).date }

// Whether a request has run out is worked out from the clock whenever it's asked, so it doesn't
// matter how soon its row is dropped.
fn State.has_run_out(
  self,
  client_id: Str,
  standby: Standby,
  today: time.Date,
  now: Moment,
) -> Bool {
  standby.request.last_day < today or @has_started_since(client_id, standby.asked_at, now)
}

fn State.has_started_since(self, client_id: Str, since: Moment, now: Moment) -> Bool {
  @bookings.get(client_id) is some(booking)
    and @slots.get(booking.slot_id) is some(slot)
    and since < slot.starts_at <= now
}

fn State.request_by(self, client_id: Str, now: Moment) -> Request? {
  claim result == @standing_request(client_id, now)

  standby = try @standbys.get(client_id)
  if @has_run_out(client_id, standby, @today(now), now) { none } else { standby.request }
}

// The front comes first.
fn State.line(self, now: Moment) -> List<(Text, Standby)> {
  claim every (id, standby) in result {
    @standbys.row(id) == standby and @standing_request(id, now) == standby.request
  }

  claim every id: Text {
    if @standing_request(id, now) is not none {
      any row in result { row.0 == id }
    }
  }

  claim every j in 0..result.size {
    every i in 0..j { result[i].1.place <= result[j].1.place }
  }

  today = @today(now)
  standing = @standbys.all().to_list().filter(((id, it)) => not @has_run_out(id, it, today, now))
  prove every id: Text {
    if @standing_request(id, now) is not none {
      any row in standing { row.0 == id }
    }
  }

  standing.sorted_by(((_, standby)) => standby.place)
}

pub fn State.stand_by(edit self, tx: Tx, asked: Request) {
  if tx.role >= Role.receptionist.rank() or not @clients.has(tx.user_id) {
    fail calls.forbidden("Only a client can stand by.")
  }

  request = asked.checked(@today(tx.now))
  if request.accountant_id is some(id) and not @accountants.has(id) {
    fail calls.invalid("That accountant is no longer available. Please choose another.")
  }

  if @request_by(tx.user_id, tx.now) == request { return }
  last_place = @standbys.all().values().map(it => it.place).max() else 0
  @standbys.put(tx.user_id, Standby { request, place: last_place + 1, asked_at: tx.now })
}

// ## Ending

pub fn State.withdraw_request(edit self, tx: Tx) {
  if @request_by(tx.user_id, tx.now) is none {
    fail calls.invalid("Your request had already ended. Check your appointment.")
  }

  @standbys.remove(tx.user_id)
}

// For a client who has just chosen this time by hand.
fn State.end_request_if_left(edit self, client_id: Str, slot_id: Str, instead_of: Str?) {
  if instead_of is some(had_id) and had_id != slot_id { @standbys.remove(client_id) }
}

pub fn State.end_request_if_disabled(edit self, tx: Tx, id: Str) {
  if tx.members.get(id)?.disabled == true { @standbys.remove(id) }
}

fn State.run_out_ids(self, now: Moment) -> List<Text> {
  claim every id in result {
    @standbys.row(id) is not none and @standing_request(id, now) is none
  }

  today = @today(now)
  @standbys.all()
    .keys()
    .filter(id => @standbys.get(id) is some(standby) and @has_run_out(id, standby, today, now))
}

fn State.drop_run_out(edit self, now: Moment) {
  for client_id in @run_out_ids(now) {
    invariant every id: Text {
      @standbys.row(id) == (old @standbys).row(id)
        or (@standbys.row(id) is none and (old self).standing_request(id, now) is none)
    }

    @standbys.remove(client_id)
  }
}
