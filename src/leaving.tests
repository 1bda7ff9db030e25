// What becomes of the times of an accountant who leaves.
import calls { ExportCall }
import server/scenarios
import ./appointment { hour_of, hours_offered }
import ./desk
import ./main { play }
import ./office { Office, hour_at, open_office }
import ./papers { file_of }
import ./people
import ./times

with scenarios

// Maxine has 9:00 and 11:00, and Nadir has 10:00.
fn shared_morning() -> Office {
  office = open_office([9, 11])
  _ = office.nadir.send(Server.times.post(hour_at(10)))
  office
}

test "a client isn't moved to see an accountant who has left, until they come back" {
  is_demoted = each(false, true)
  play(() => {
    office = shared_morning()
    Office { admin, nadir_id, ann, bo, .. } = office
    (leaving, returning) = if is_demoted {
      (
        Server.people.set_role(nadir_id, :receptionist),
        Server.people.set_role(nadir_id, :accountant),
      )
    } else {
      (Server.people.set_disabled(nadir_id, true), Server.people.set_disabled(nadir_id, false))
    }

    office.pencil(bo, 9)
    admin.send(leaving)
    expect hours_offered(ann) == [9, 11]
    booking = Server.desk.pencil_in(office.entry(10).time.id, file_of(admin, "ann").client.id)
    expect admin.send(booking) fails e and e.message.contains("accountant has left")
    office.take_over(ann, 9)
    expect (hour_of(ann), hour_of(bo)) == (9, 11)
    admin.send(returning)
    expect hours_offered(office.cy).has(10)
  })
}
