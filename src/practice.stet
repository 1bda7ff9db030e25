// The practice's name, how to reach it, and its time zone.
import calls { Edit }
import tzdata
import server/backend { Staff, Tx, User }
import ./state { State }

// `zone` is optional only because the form's picker can be left blank.
pub data Details { name: state.Name, contact: state.Contact, zone: Text? }

fn details_of(db: State) -> Details? {
  db.practice.map(saved => Details { name: saved.name, contact: saved.contact, zone: saved.zone })
}

// It's none until an admin has set the practice up.
export query details(_user: User?, db: State) -> Details? by anyone { details_of(db) }

export query zones(_staff: Staff) -> List<Text> { tzdata.names() }

export mutation save(
  staff: Staff,
  edit db: State,
  edit tx: Tx,
  change: Edit<Details?>,
) -> Details? {
  state.permit(staff, :run_practice)
  Details { name, contact, zone: chosen } =
    change.over(details_of(db)) else fail calls.invalid("Enter the practice's name.", field: "name")
  zone = chosen else ""
  if tzdata.load(zone) is none { fail calls.invalid("Choose a time zone from the list.") }
  if db.practice?.zone != zone and db.slots.all_by(it => it.start).after(tx.now).count() > 0 {
    fail calls.invalid(
      "The time zone can't change while there are times to come, since they'd all shift."
    )
  }

  db.practice = state.Practice { name, contact, zone }
  details_of(db)
}
