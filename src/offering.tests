// Compares which held times are offered, and what taking one does, with a plain model.

// A time in a generated book. There are few hours, so that times often tie. Some have started, and
// some are in their last 12 hours.
type Hours = Int where -1 <= it <= 1 or 12 <= it <= 15
type Grace = not_given | just_ended | about_to_end
type Quarters = Int where 1 <= it <= 3

data DrawnTime {
  starts_in: Hours,
  length: Quarters,
  is_due: Bool,
  is_withheld: Bool,
  holder: Standing?,
  grace: Grace,
}

// Time i has the id "i", and so has its client. The taker is the client "0".
fn state_of(times: [DrawnTime], taker: Standing) -> State {
  var db = State {}
  db.add_client("0", "taker@example.com")
  db.accountants.put("max", ())
  for i, drawn in times {
    id = "{i}"
    due_at = if drawn.is_due { now } else { now + 1ms }
    accountant_id = if drawn.is_withheld { "nadir" } else { "max" }
    starts_at = now + 1h * drawn.starts_in
    db.slots.put(id, Slot {
      accountant_id,
      due_at,
      starts_at,
      ends_at: starts_at + 15m * drawn.length,
    })

    standing = drawn.holder else continue
    book(edit db, id, id)
    if drawn.grace is :just_ended { set_grace(edit db, id, now) }
    if drawn.grace is :about_to_end { set_grace(edit db, id, now + 1ms) }
    give_list(edit db, id, papers_for(standing))
  }

  give_list(edit db, "0", papers_for(taker))
  db
}

fn papers_for(standing: Standing) -> List<Paper> {
  match standing {
    :no_list => []
    :missing => [paper("Photo ID", now), paper("W-2", none)]
    :complete => [paper("W-2", now)]
  }
}

// How many hours from now the holder of time `i` would move to, if it can be taken.
fn model_move(times: [DrawnTime], taker: Standing, i: Int) -> Int? {
  drawn = times[i]
  if taker != :complete or drawn.holder != :missing or not drawn.is_due or drawn.starts_in <= 12 {
    return none
  }

  if drawn.is_withheld or drawn.grace is :about_to_end { return none }
  var best: Int? = none
  for j, other in times {
    is_free = (other.holder is none or j == 0) and not other.is_withheld
    if is_free and other.starts_in > drawn.starts_in and other.length >= drawn.length {
      best = min(other.starts_in, best else 99)
    }
  }

  best
}

// Few drawn times are open, so each book also has this one.
const open_time = DrawnTime {
  starts_in: 13,
  length: 2,
  is_due: true,
  is_withheld: false,
  holder: :missing,
  grace: :just_ended,
}

test "a held time is offered, and can be taken, just when the model says" (more: List<DrawnTime>) {
  (times, taker) = (more + [open_time], each(Standing.all))
  db = state_of(times, taker)
  offered = db.offers_for("0", now).filter(it => it.is_held).map(it => it.slot_id)
  for i, drawn in times {
    if i == 0 or drawn.holder is none { continue }
    (id, expected) = ("{i}", model_move(times, taker, i))
    expect offered.has(id) == (expected is not none)

    var after = copy db, tx = saved_state.fake_tx("0", now)
    promise = Promise { accountant_id: db.slots.get(id)?.accountant_id else "", is_firm: false }
    was_refused = after.take_over(edit tx, id, db.held_by("0", now)?.slot_id, promise) fails _
    expect was_refused == (expected is none)
    if expected is some(hours) {
      given = (after.held_by(id, now) else panic("they were moved")).slot
      expect given.starts_at == now + 1h * hours
      expect given.minutes() >= 15 * drawn.length and given.accountant_id == "max"
    }
  }
}
