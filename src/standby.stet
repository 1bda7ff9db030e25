// Asking to stand by for an earlier time, and the line as staff see it.
import calls { Edit }
import server/backend { Now, Staff, Tx, User }
import ./request { Request }
import ./state { Accountant, State }

// `accountant` is the name of the one that it asks for, for as long as they're still there.
pub data ListedRequest { request: Request, accountant: Text? }

pub fn ListedRequest.new(db: State, request: Request) -> ListedRequest {
  id = request.accountant_id else return ListedRequest { request, accountant: none }
  ListedRequest { request, accountant: db.accountant_name(id) }
}

export query accountants(_user: User, db: State) -> List<Accountant> { db.working_accountants() }

// This makes a request, or changes the one that they have.
export mutation ask(user: User, edit db: State, edit tx: Tx, change: Edit<Request?>) -> Request? {
  asked =
    change.over(db.own_request(user, tx.now)) else fail calls.invalid("Say which times would suit.")
  db.stand_by(tx, asked)
  db.own_request(user, tx.now)
}

export mutation withdraw(_user: User, edit db: State, edit tx: Tx) { db.withdraw_request(tx) }

pub data InLine { key id: Text, name: Text, asked: ListedRequest }

// The front comes first.
export query line(staff: Staff, db: State, now: Now) -> List<InLine> {
  db.requests(staff, now).map(((id, request)) => InLine {
    id,
    name: db.name_of(staff, id),
    asked: ListedRequest(db, request),
  })
}
