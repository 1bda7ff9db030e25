// That updates are mailed, and to whom. held_up_mail.tests has what they say after an outage.
import server/scenarios { Checkpoint, checkpoint, wait }
import ./helpers { ask_for_papers, file_of, open_with_times, ready, unready, until_due }
import ./main { play }
import ./people

with scenarios

fn mail_count(since: Checkpoint, name: Str) -> Int {
  since.outgoing_calls("MAIL {name}@example.com").size
}

test "a client who is moved gets a mail that doesn't name the taker, even after a crash" {
  play(() => {
    office = open_with_times(9, 11)
    (ann, bo) = (ready(office.admin, "annabel"), unready(office.admin, "bo"))
    office.pencil(bo, 9)
    wait(until_due)
    (since, same_call, attempt) =
      (checkpoint(), ann.with_header("idempotency-key", "take"), office.taking(ann, 9))
    _ = simulate(() => same_call.post_call(attempt))
    same_call.send(attempt)
    wait(30m)

    body = since.outgoing_calls("MAIL bo@example.com").map(mail => mail.body).join("")
    expect body.contains("Your appointment has moved to Wed Mar 10, 2027 at 10:00 AM")
    expect body.contains("https://app.example") and not body.contains("annabel")
    expect mail_count(since, "annabel") == 0
  })
}

test "a client whose account is disabled gets no mail" {
  play(() => {
    admin = open_with_times(9, 11).admin
    _ = (unready(admin, "ann"), unready(admin, "bo"))
    admin.send(Server.people.set_disabled(file_of(admin, "bo").client.id, true))
    wait(1m)
    since = checkpoint()
    for name in ["ann", "bo"] { ask_for_papers(admin, name, ["1099-B"]) }
    wait(1m)
    expect (mail_count(since, "ann"), mail_count(since, "bo")) == (1, 0)
  })
}
