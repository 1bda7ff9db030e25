// The staff's list of clients, and each client's file.
import server/backend { Now, Staff, User }
import ./checklist { Progress, Standing }
import ./listed_time { Appointment, appointment_of }
import ./office_clock { OfficeClock }
import ./papers { ListedPaper, listed }
import ./state { State }
import ./updates { Update, updates_of }

pub data Client {
  key id: Text,
  name: Text,
  email: Text,
  standing: Standing,
  progress: Progress,
  appointment: Appointment?,
}

pub data File { client: Client, papers: List<ListedPaper>, updates: List<Update> }

export query list(staff: Staff, db: State, now: Now) -> List<Client> {
  clock = OfficeClock(db.practice)
  db.client_ids(staff).map(id => client(db, clock, staff, id, now))
}

export query file(staff: Staff, db: State, now: Now, id: Text) -> File {
  clock = OfficeClock(db.practice)
  File {
    client: client(db, clock, staff, id, now),
    papers: listed(db.papers_of(User.of_staff(staff), id), clock),
    updates: updates_of(db, clock, User.of_staff(staff), id),
  }
}

fn client(db: State, clock: OfficeClock, staff: Staff, id: Str, now: Moment) -> Client {
  user = User.of_staff(staff)
  papers = db.papers_of(user, id)
  Client {
    id,
    name: db.name_of(staff, id),
    email: db.email_of(staff, id),
    standing: checklist.standing(papers),
    progress: checklist.progress(papers),
    appointment: appointment_of(db, clock, user, id, now),
  }
}
