// The rules on moves all at once, against a plain model of Bo's appointment.
import calls { Seen }
import tasks
import server/scenarios { wait }
import ./appointment
import ./checklist { Hold, Standing }
import ./desk
import ./helpers {
  Cast, file_of, headlines, hold_of, hour_of, hours_offered, open_office, own_time, promise_of,
  tick_all, ticking,
}
import ./main { play }
import ./papers

with scenarios

type Step =
  | ann_takes
  | untick
  | tick
  | ask_for_more
  | clear_list
  | choose_again
  | choose_another
  | desk_rebooks
  | wait_five_hours
  | wait_a_day

type Steps = List<Step> where it.size <= 10

// Does this to Bo, unless the app refuses it just then.
fn Cast.try_step(self, step: Step) {
  file = file_of(@admin, "bo")
  (bo_id, held_id) = (file.client.id, file.client.appointment?.time.id else "")
  free_id = @bo.send(Server.appointment.choices()).first()?.time.id else ""
  promise = promise_of(@office.entry(9))  // Every time is Maxine's.
  _ = match step {
    :ann_takes => @ann.post_call(Server.appointment.take_over(held_id, own_time(@ann)?.id, promise))
    :tick | :untick => return tick_all(@admin, "bo", is_received: step is :tick)
    :ask_for_more => @admin.post_call(Server.papers.ask_for(bo_id, ["Form {file.papers.size}"]))
    :clear_list => @admin.post_call(Server.papers.clear(bo_id, Seen.of(file.papers)))
    :choose_again => @bo.post_call(Server.appointment.pencil_in(held_id, held_id, promise))
    :choose_another => @bo.post_call(Server.appointment.pencil_in(free_id, held_id, promise))
    :desk_rebooks => {
      _ = @bo.post_call(Server.appointment.give_up(held_id))
      @admin.post_call(Server.desk.pencil_in(held_id, bo_id))
    }

    // The odd minute keeps each wait from ending just as a time opens or closes.
    :wait_five_hours => return wait(5h + 1m)
    :wait_a_day => return wait(24h + 1m)
  }
}

fn model_hold(standing: Standing, opens_at: Moment, starts_at: Moment) -> Hold {
  if standing is :no_list { return :awaiting_list }
  if standing is :complete { return :firm }
  if starts_at - Clock.now() <= 12h or starts_at - opens_at <= 12h { return :closed }
  if Clock.now() < opens_at { :penciled } else { :open }
}

test "a time is offered and taken just when its client's screen, and the model, say it's open" (
  steps: Steps,
) {
  set_time_limit(5m)
  play(() => {
    // There are enough for Bo to have one to go to, whatever the steps.
    cast = open_office(List.filled_by(13, i => 9 + i))
    Cast { office, ann, bo, .. } = cast
    office.pencil(bo, 9)
    var grace_until: Moment? = none
    for step in steps {
      earlier = bo.send(Server.appointment.mine())
      (began, told) = (Clock.now(), headlines(bo).size)
      cast.try_step(step)
      screen = bo.send(Server.appointment.mine())
      (some(had), some(has)) = (earlier.appointment, screen.appointment) else return

      has_changed = has.time.id != had.time.id
      if step is :ann_takes { expect has_changed == (had.status.hold is :open) }
      if has_changed or step is :desk_rebooks { grace_until = none }
      if (has_changed and step is :ann_takes)
          or (earlier.standing is not :missing and screen.standing is :missing) {
        grace_until = began + 24h
      }

      opens_at = grace_until else has.time.due.at
      expect has.status.hold == model_hold(screen.standing, opens_at, has.time.starts.at)
      expect opens_at - 1ms <= has.status.opens.at < opens_at + 1s  // A step takes a moment.
      expect hours_offered(ann).has(Int(has.time.starts.time.hour)) == (has.status.hold is :open)
      if had.status.hold is :closed and has.status.hold is :closed {
        expect not headlines(bo)[told..].any(it => it.contains("to others") or it.contains("due"))
      }
    }
  })
}

// ## Races

test "a taker who races a slip at the desk never gets the time" {
  play(() => {
    Cast { office, admin, ann, cy, .. } = open_office([9, 10])
    office.pencil(cy, 9)
    (slip, attempt) = (ticking(admin, "cy", "W-2", is_received: false), office.taking(ann, 9))
    replies = simulate(only: [], () => tasks.map_index(2, i => {
      if i == 0 { admin.post_call(slip) } else { ann.post_call(attempt) }
    }))

    expect replies.map(reply => reply.status()) == [200, 400]
    expect hour_of(cy) == 9 and hold_of(cy) == :penciled
  })
}

test "when two ready clients go for a time and the one after it, its client is moved once" {
  play(() => {
    Cast { office, ann, bo, cy, .. } = open_office([9, 10, 11, 12])
    office.pencil(bo, 9)
    (takers, attempts) = ([ann, cy], [office.taking(ann, 9), office.taking(cy, 10)])
    _ = simulate(only: [], () => tasks.map_index(2, i => takers[i].post_call(attempts[i])))
    expect (hour_of(bo), hour_of(takers[1])) is (some(10), none) | (some(11), some(10))
    expect headlines(bo).count(it => it.contains("has moved")) == 1
  })
}
