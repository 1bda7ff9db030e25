// The staff's list of clients, and each client's file.
import server/backend { Staff, User }
import ./account
import ./checklist { Progress, Standing }
import ./office_clock { OfficeClock }
import ./papers { ListedPaper, listed }
import ./state { State }

pub data Client { key id: Text, name: Text, email: Text, standing: Standing, progress: Progress }

pub data File { client: Client, papers: List<ListedPaper> }

export query list(staff: Staff, db: State) -> List<Client> {
  db.client_ids(staff).map(id => client(db, staff, id))
}

export query file(staff: Staff, db: State, id: Text) -> File {
  clock = OfficeClock(db.practice)
  File {
    client: client(db, staff, id),
    papers: listed(db.papers_of(User.of_staff(staff), id), clock),
  }
}

fn client(db: State, staff: Staff, id: Str) -> Client {
  papers = db.papers_of(User.of_staff(staff), id)
  Client {
    id,
    name: account.name_of(db, id),
    email: db.email_of(staff, id),
    standing: checklist.standing(papers),
    progress: checklist.progress(papers),
  }
}
