// The line of clients who are standing by, and how a request begins and ends.
part of state

// A lower `place` is further ahead in line.
data Standby { request: Request, place: Int, asked_at: Moment }

fn State.today(self, now: Moment) -> time.Date { OfficeClock(@practice).when(now).date }

fn State.request_by(self, client_id: Str) -> Request? { @standbys.get(client_id)?.request }

// The front comes first.
fn State.line(self) -> List<(Text, Standby)> {
  @standbys.all().to_list().sorted_by(((_, standby)) => standby.place)
}

pub fn State.stand_by(edit self, tx: Tx, asked: Request) {
  if tx.role >= Role.receptionist.rank() or not @clients.has(tx.user_id) {
    fail calls.forbidden("Only a client can stand by.")
  }

  request = asked.checked(@today(tx.now))
  if request.accountant_id is some(id) and not @accountants.has(id) {
    fail calls.invalid("That accountant is no longer available. Please choose another.")
  }

  if @request_by(tx.user_id) == request { return }
  last_place = @standbys.all().values().map(it => it.place).max() else 0
  @standbys.put(tx.user_id, Standby { request, place: last_place + 1, asked_at: tx.now })
}

pub fn State.withdraw_request(edit self, tx: Tx) {
  if @request_by(tx.user_id) is none {
    fail calls.invalid("Your request had already ended. Check your appointment.")
  }

  @standbys.remove(tx.user_id)
}
