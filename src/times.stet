// Posting times, and taking on those of a colleague who has left.
import calls
import time
import unicode
import server/backend { Now, Staff, Tx }
import ../share/posting { Posting }
import ./office_clock { OfficeClock }
import ./roles { Role }
import ./state { Slot, State, TakenOn }

// Both limits are there to catch a mistyped date before it fills the book.
const max_days_ahead = 730
const max_times_at_once = 1_000

// A time is skipped if it has passed, or overlaps one of the accountant's own.
pub data Posted { added: Int, skipped: Int }

export mutation post(staff: Staff, edit db: State, edit tx: Tx, plan: Posting) -> Posted {
  state.permit(staff, :post_times)
  if db.practice is none {
    fail calls.invalid("An admin has to set up the practice, and its time zone, first.")
  }

  clock = OfficeClock(db.practice)
  check_plan(plan, clock.when(tx.now).date)
  var posted = Posted { added: 0, skipped: 0 }
  for slot in planned_slots(plan, clock, tx.user_id) {
    invariant every id: Text {
      if (old db).slots.has(id) {
        db.slots.row(id) == (old db).slots.row(id)
      } else if db.slots.row(id) is some(added) {
        added.accountant_id == tx.user_id
          and tx.now < added.starts_at
          and added.is_in_order()
          and every other_id: Text {
            if db.slots.row(other_id) is some(other)
                and other.is_in_order()
                and added.overlaps(other) {
              other_id == id
            }
          }
      }
    }

    // The prover knows too little about time zones to see this, so it's tested for each time.
    if not slot.is_in_order() { panic("no clock goes forward by a whole day") }
    if slot.starts_at <= tx.now or not db.overlapped_by(slot).is_empty() {
      posted.skipped += 1
    } else {
      db.slots.insert(tx.new_id(), slot)
      posted.added += 1
    }
  }

  if posted.added == 0 {
    fail calls.invalid("Those times have passed, or overlap ones that you've posted.")
  }

  posted
}

fn check_plan(plan: Posting, today: time.Date) {
  if plan.last_day < plan.first_day {
    fail calls.invalid("The last day can't be before the first.")
  }

  if plan.last_day < today { fail calls.invalid("Those days have passed.") }
  if time.days_between(today, plan.last_day) > max_days_ahead
      or time.days_between(plan.first_day, plan.last_day) > posting.max_days {
    fail calls.invalid("Post up to a year at once, and no more than two years ahead.")
  }

  if plan.days().is_empty() {
    fail calls.invalid("None of those dates is on a day that you ticked.")
  }

  if plan.starts().is_empty() {
    fail calls.invalid("No appointment of that length fits those hours.")
  }

  if plan.days().size * plan.starts().size > max_times_at_once {
    fail calls.invalid("Post up to {max_times_at_once.with_commas()} times at once.")
  }
}

fn planned_slots(plan: Posting, clock: OfficeClock, accountant_id: Str) -> List<Slot> {
  claim every slot in result { slot.accountant_id == accountant_id }

  var slots = List<Slot>()
  for day in plan.days() {
    due_day = day.plus_days(-plan.lead_days) else panic("the plan's dates are near today")
    for start in plan.starts() {
      starts_at = clock.moment(day, start)
      slots.push(Slot {
        accountant_id,
        due_at: clock.moment(due_day, start),
        starts_at,
        ends_at: starts_at + 1m * plan.minutes,
      })
    }
  }

  slots
}

pub data Leaver { key id: Text, name: Text, time_count: Int }

// Those who have left and still have times to come, by name.
export query leavers(staff: Staff, db: State, now: Now) -> List<Leaver> {
  state.permit(staff, :take_on_times)
  var counts = Map<Text, Int>()
  for row in db.slots.all_by(it => it.start).after(now) {
    slot = row.value()
    if db.is_withheld(slot) { counts.get_or_insert(slot.accountant_id, 0) += 1 }
  }

  counts
    .map((id, time_count) => Leaver { id, name: db.name_of(staff, id), time_count })
    .sorted_by(it => unicode.name_key(it.name))
}

export mutation take_on(staff: Staff, edit db: State, edit tx: Tx, leaver_id: Text) -> TakenOn {
  spec earlier = old db
  claim if earlier.has_sound_times() {
    succeeds
      == (staff.role >= Role.accountant.rank()
        and any id: Text { earlier.may_pass(id, leaver_id, tx.user_id, tx.now) })
  }

  // Just those times pass.
  claim if succeeds and earlier.has_sound_times() {
    every id: Text {
      if earlier.may_pass(id, leaver_id, tx.user_id, tx.now) {
        earlier.slots.row(id) is some(slot) and db.slots.row(id) == slot.passed_to(tx.user_id)
      } else {
        db.slots.row(id) == earlier.slots.row(id)
      }
    }
  }

  claim db.differs_only_in_times_and_notices(earlier)

  state.permit(staff, :take_on_times)
  db.take_on(edit tx, leaver_id)
}
