import server/scenarios { Checkpoint, checkpoint, last_as_reply, set_peer, wait }
import ./appointment { open_with_times, pencil, ready, taking, unready, until_due }
import ./main { play }
import ./papers { ask_for_papers, file_of, ticking }
import ./people

with scenarios

fn mail_count(since: Checkpoint, name: Str) -> Int {
  since.outgoing_calls("MAIL {name}@example.com").size
}

// Each mail starts with its update's headline. The oldest comes first.
fn mailed_headlines(since: Checkpoint, name: Str) -> List<Text> {
  since.outgoing_calls("MAIL {name}@example.com").map(mail => Text(mail.body.cut('.').0))
}

test "a client who is moved gets a mail that doesn't name the taker, even after a crash" {
  play(() => {
    admin = open_with_times(9, 11)
    (ann, bo) = (ready(admin, "annabel"), unready(admin, "bo"))
    pencil(admin, bo, 9)
    wait(until_due)
    (since, same_call, attempt) =
      (checkpoint(), ann.with_header("idempotency-key", "take"), taking(admin, ann, 9))
    _ = simulate(() => same_call.post_call(attempt))
    same_call.send(attempt)
    wait(30m)

    body = last_as_reply(since.outgoing_calls("MAIL bo@example.com")).body
    expect body.contains("Your appointment has moved to Wed Mar 10 at 10:00 AM")
    expect body.contains("https://app.example") and not body.contains("annabel")
    expect mail_count(since, "annabel") == 0
  })
}

test "a client whose account is disabled gets no mail" {
  play(() => {
    admin = open_with_times(9, 11)
    _ = (unready(admin, "ann"), unready(admin, "bo"))
    admin.send(Server.people.set_disabled(file_of(admin, "bo").client.id, true))
    wait(1m)
    since = checkpoint()
    for name in ["ann", "bo"] { ask_for_papers(admin, name, ["1099-B"]) }
    wait(1m)
    expect (mail_count(since, "ann"), mail_count(since, "bo")) == (1, 0)
  })
}

test "after a mail outage, a client who was moved twice isn't sent to the time that they've lost" {
  play(() => {
    admin = open_with_times(9, 12)
    (ann, bo, cy) = (ready(admin, "ann"), unready(admin, "bo"), ready(admin, "cy"))
    pencil(admin, bo, 9)
    wait(until_due)
    set_peer("smtp", :down)
    ann.send(taking(admin, ann, 9))
    wait(20m)
    since = checkpoint()
    cy.send(taking(admin, cy, 10))
    set_peer("smtp", :ok)
    wait(30m)
    expect mailed_headlines(since, "bo").filter(it => it.contains("moved"))
      == ["Your appointment has moved to Wed Mar 10 at 11:00 AM"]
  })
}

test "nor is one told that all of their papers are in, once a tick has been taken back" {
  play(() => {
    admin = open_with_times(9, 10)
    pencil(admin, unready(admin, "bo"), 9)
    wait(1m)
    set_peer("smtp", :down)
    admin.send(ticking(admin, "bo", "W-2"))
    wait(20m)
    since = checkpoint()
    admin.send(ticking(admin, "bo", "W-2", is_received: false))
    set_peer("smtp", :ok)
    wait(30m)
    expect mailed_headlines(since, "bo") == ["A paper is missing after all"]
  })
}
