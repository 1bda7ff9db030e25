// Asking to stand by for an earlier time, and the line as staff see it.
import calls { Edit }
import server/backend { Now, Staff, Tx, User }
import ./checklist { Paper }
import ./office_clock { OfficeClock, When }
import ./request { Request }
import ./state { Accountant, State }

// `accountant` is the name of the one that it asks for, for as long as they're still there.
pub data ListedRequest { request: Request, accountant: Text? }

pub fn ListedRequest.new(db: State, request: Request) -> ListedRequest {
  id = request.accountant_id else return ListedRequest { request, accountant: none }
  ListedRequest { request, accountant: db.accountant_name(id) }
}

export query accountants(_user: User, db: State) -> List<Accountant> { db.working_accountants() }

// This makes a request, or changes the one that they have.
export mutation ask(user: User, edit db: State, edit tx: Tx, change: Edit<Request?>) -> Request? {
  asked =
    change.over(db.own_request(user, tx.now)) else fail calls.invalid("Say which times would suit.")
  db.stand_by(tx, asked)
  db.own_request(user, tx.now)
}

export mutation withdraw(_user: User, edit db: State, edit tx: Tx) { db.withdraw_request(tx) }

pub type PassedOver = no_list | papers_missing | just_ticked(until: When)

pub data InLine { key id: Text, name: Text, asked: ListedRequest, passed_over: PassedOver? }

// The front comes first.
export query line(staff: Staff, db: State, now: Now) -> List<InLine> {
  clock = OfficeClock(db.practice)
  db.requests(staff, now).map(((id, request)) => InLine {
    id,
    name: db.name_of(staff, id),
    asked: ListedRequest(db, request),
    passed_over: passed_over(db.papers_of(User.of_staff(staff), id), clock, now),
  })
}

fn passed_over(papers: [Paper], clock: OfficeClock, now: Moment) -> PassedOver? {
  if papers.is_empty() { return :no_list }
  settled_at = checklist.settled_at(papers) else return :papers_missing
  if now < settled_at { :just_ticked(clock.when(settled_at)) } else { none }
}
