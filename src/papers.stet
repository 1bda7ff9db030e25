// Asking a client for papers, and ticking them off as they arrive.
import calls { Seen }
import time
import unicode
import server/backend { Staff, Tx, User }
import server/private_rows { Private }
import ./checklist { Paper, PaperName }
import ./office_clock { OfficeClock }
import ./roles { Role }
import ./state { Event, State }

pub data ListedPaper { key id: Text, name: Text, received_on: time.Date? }

pub fn listed(papers: [Paper], clock: OfficeClock) -> List<ListedPaper> {
  papers.map(paper => ListedPaper {
    id: paper.id,
    name: paper.name,
    received_on: paper.received_at.map(at => clock.when(at).date),
  })
}

// A paper that's on the list already is left as it is.
export mutation ask_for(
  staff: Staff,
  edit db: State,
  edit tx: Tx,
  client_id: Text,
  names: List<PaperName>,
) {
  state.permit(staff, :write_lists)
  db.check_is_client(staff, client_id)
  if names.is_empty() { fail calls.invalid("Name at least one paper.") }

  var papers = db.papers_of(User.of_staff(staff), client_id)
  for name in names {
    if papers.any(paper => unicode.name_key(paper.name) == unicode.name_key(name)) { continue }
    papers.push(Paper { id: tx.new_id(), name })
  }

  save(edit db, edit tx, staff, client_id, papers)
}

export mutation remove(staff: Staff, edit db: State, edit tx: Tx, paper_id: Text, client_id: Text) {
  state.permit(staff, :write_lists)
  var papers = db.papers_of(User.of_staff(staff), client_id)
  _ = papers.remove(position_of(papers, paper_id))
  save(edit db, edit tx, staff, client_id, papers)
}

// For a new year, since last year's ticks shouldn't make a client ready.
export mutation clear(
  staff: Staff,
  edit db: State,
  edit tx: Tx,
  client_id: Text,
  seen: Seen<List<ListedPaper>>,
) {
  state.permit(staff, :write_lists)
  db.check_is_client(staff, client_id)
  earlier = db.papers_of(User.of_staff(staff), client_id)
  seen.check_unchanged(listed(earlier, OfficeClock(db.practice)))
  db.checklists.remove(client_id)
  if news(earlier, []) is some(event) { db.tell(edit tx, client_id, event) }
}

// Two people may tick the same paper. The first tick's time is kept.
export mutation set_received(
  staff: Staff,
  edit db: State,
  edit tx: Tx,
  paper_id: Text,
  client_id: Text,
  is_received: Bool,
) {
  spec earlier = (old db).list_of(client_id)
  claim if staff.role >= Role.receptionist.rank() {
    succeeds == any paper in earlier { paper.id == paper_id }
  }

  // That paper is ticked or unticked as asked, and no other paper on anyone's list changes.
  claim if succeeds {
    earlier.find_where(paper => paper.id == paper_id) is some(at)
      and db.list_of(client_id)
        == earlier.with_item_at(at, ticked(earlier[at], is_received, tx.now))
  }

  claim db.checklists.differs_only_at(old db.checklists, client_id)

  var papers = db.papers_of(User.of_staff(staff), client_id)
  edit paper = papers[position_of(papers, paper_id)]
  paper.received_at = if is_received { paper.received_at else tx.now } else { none }
  save(edit db, edit tx, staff, client_id, papers)
}

spec fn ticked(paper: Paper, is_received: Bool, now: Moment) -> Paper {
  if not is_received { return Paper { ..paper, received_at: none } }
  if paper.received_at is none { Paper { ..paper, received_at: now } } else { paper }
}

fn position_of(papers: [Paper], paper_id: Str) -> Int {
  papers.find_where(paper => paper.id == paper_id)
    else fail calls.not_found("That paper is no longer on their list.")
}

// Saves a list, and tells its client if the change matters to them.
fn save(edit db: State, edit tx: Tx, staff: Staff, client_id: Str, papers: List<Paper>) {
  claim if succeeds { db.list_of(client_id) == papers }

  earlier = db.papers_of(User.of_staff(staff), client_id)
  db.checklists.put(client_id, Private(client_id, papers))

  // The rules on notices read the list back, so their proofs need this.
  prove db.list_of(client_id) == papers
  if news(earlier, papers) is some(event) { db.tell(edit tx, client_id, event) }
  if checklist.standing(earlier) is not :missing and checklist.standing(papers) is :missing {
    db.start_grace(client_id, tx.now)
    db.remind(edit tx, client_id)
  }
}

fn news(earlier: [Paper], papers: [Paper]) -> Event? {
  if papers.size > earlier.size { return :papers_missing(checklist.missing_count(papers)) }
  match (checklist.standing(earlier), checklist.standing(papers)) {
    (:missing, :complete) => :all_in
    (:complete, :missing) => :missing_again
    (:complete, :no_list) => :list_cleared
    else => none
  }
}
