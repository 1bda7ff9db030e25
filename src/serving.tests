// Whole lines served to the end, against a plain model that's written from the rules in NOTES.md.
import ../share/posting { Weekday }
import ./helpers { clock_time }

// The office is in Tokyo, where `now` is 1:00 on Thursday, February 12, 1970. So these hours from
// now are early on Friday or Saturday, though they're a day earlier in UTC.
type StartsIn = Int where 24 <= it <= 26 or 48 <= it <= 49
type Halves = Int where 1 <= it <= 2
type Poster = max | nia | nadir  // Nadir has left.
type Papers = no_list | missing | missing_in_grace | just_ticked | settled

data Time { starts_in: StartsIn, length: Halves, is_due: Bool, poster: Poster }

type Wish =
  | anything
  | from_saturday
  | until_friday
  | fridays
  | from_two
  | until_two
  | with_nia
  | expired

// They have `time`, if there is one, and a lower `place` is further ahead.
data Person { time: Time?, papers: Papers, wish: Wish?, place: u8 }

data Scene { free: List<Time>, people: List<Person> }

fn id_of(i: Int) -> Text { i.zero_pad(4) }

fn february(day: Int) -> time.Date { time.Date.of(1970, 2, day) else panic("not in February") }

fn request_for(wish: Wish) -> Request {
  Request {
    first_day: february(if wish is :from_saturday { 14 } else { 1 }),
    last_day: february(match wish {
      :until_friday => 13
      :expired => 11
      else => 28
    }),
    weekdays: if wish is :fridays { [:fri] } else { Weekday.all },
    earliest: clock_time(if wish is :from_two { 2 } else { 0 }),
    latest: clock_time(if wish is :until_two { 2 } else { 23 }),
    accountant_id: if wish is :with_nia { "nia" } else { none },
  }
}

table model_fits(wish: Wish, starts_in: StartsIn, poster: Poster) -> Bool {
  :anything                 | _       | _    => true
  :from_saturday            | 48..=49 | _    => true
  :until_friday or :fridays | 24..=26 | _    => true
  :from_two                 | 25..=26 | _    => true
  :from_two                 | 49      | _    => true
  :until_two                | 24..=25 | _    => true
  :until_two                | 48..=49 | _    => true
  :with_nia                 | _       | :nia => true
  _                         | _       | _    => false
}

// `times` are in the order that they were posted, and `held` has the position of each person's.
data Model { times: List<Time>, people: List<Person>, held: List<Int?> }

fn Model.new(scene: Scene) -> Model {
  var model = Model { times: scene.free, people: scene.people, held: [] }
  for person in scene.people {
    model.held.push(person.time.map(_ => model.times.size))
    if person.time is some(own) { model.times.push(own) }
  }

  model
}

fn Model.state(self) -> State {
  var db = State { practice: Practice { name: "Reed", contact: "", zone: "Asia/Tokyo" } }
  for id in ["max", "nia"] { db.accountants.put(id, ()) }
  for i, it in @times {
    starts_at = now + 1h * it.starts_in
    db.slots.put(id_of(i), Slot {
      accountant_id: it.poster.name,
      due_at: if it.is_due { now } else { now + 1ms },
      starts_at,
      ends_at: starts_at + 30m * it.length,
    })
  }

  for i, person in @people {
    id = id_of(i)
    db.add_client(id, "{id}@example.com")
    if @held[i] is some(at) {
      book(edit db, id, id_of(at))
      if person.papers is :missing_in_grace { set_grace(edit db, id, now + 1ms) }
    }

    give_list(edit db, id, match person.papers {
      :no_list => []
      :missing | :missing_in_grace => [paper("Photo ID", now - 1h), paper("W-2", none)]
      :just_ticked => [paper("W-2", now - 15m + 1ms), paper("Photo ID", now - 1h)]
      :settled => [paper("W-2", now - 15m)]
    })

    wish = person.wish else continue
    place = Int(person.place) * 10_000 + i
    db.standbys.put(id, Standby { request: request_for(wish), place, asked_at: now - 1h })
  }

  db
}

fn Model.holder(self, at: Int) -> Int? { @held.find(some(at)) }

// Where the holder of that time would go, if this person took it.
fn Model.refuge(self, at: Int, taker: Int) -> Int? {
  range_of(@times)
    .filter(other => {
      @times[other].starts_in > @times[at].starts_in
        and @times[other].length >= @times[at].length
        and @times[other].poster != :nadir
        and (@holder(other) else taker) == taker
    })
    .min_by(other => (@times[other].starts_in, other))
}

fn range_of<T>(items: [T]) -> List<Int> { List.filled_by(items.size, i => i) }

fn Model.suits(self, who: Int, wish: Wish, at: Int) -> Bool {
  Time { starts_in, length, is_due, poster } = @times[at]
  if not model_fits(wish, starts_in, poster) or starts_in <= 24 or poster is :nadir { return false }
  if @held[who] is some(own)
      and (starts_in >= @times[own].starts_in or length < @times[own].length) {
    return false
  }

  holder = @holder(at) else return true
  @people[holder].papers is :missing and is_due and @refuge(at, who) is not none
}

fn Model.serve_one(edit self) -> Turn? {
  for who in range_of(@people).sorted_by(i => (@people[i].place, i)) {
    (some(wish), :settled) = (@people[who].wish, @people[who].papers) else continue
    suitable = range_of(@times).filter(at => @suits(who, wish, at))
    free = suitable.filter(at => @holder(at) is none)
    among = if free.is_empty() { suitable } else { free }
    given = among.min_by(at => (@times[at].starts_in, at)) else continue
    if @holder(given) is some(holder) {
      @held[holder] = @refuge(given, who)
      @people[holder].papers = :missing_in_grace
    }

    @held[who] = given
    @people[who].wish = none
    return Turn { client_id: id_of(who), slot_id: id_of(given) }
  }

  none
}

// Few drawn people are late or can be served, so each scene has these too.
const regulars = [
  Person {
    time: Time { starts_in: 25, length: 1, is_due: true, poster: :max },
    papers: :missing,
    wish: :anything,
    place: 0,
  },
  Person {
    time: Time { starts_in: 49, length: 1, is_due: true, poster: :max },
    papers: :settled,
    wish: :anything,
    place: 128,
  },
]

fn expect_as_modeled(scene: Scene) {
  var model = Model(scene)
  var db = model.state()
  loop {
    turn = db.next_turn(now)
    expect turn == model.serve_one()
    Turn { client_id, slot_id } = turn else break
    var tx = saved_state.fake_tx(client_id, now)
    db.serve(edit tx, slot_id)
    for i, at in model.held { expect db.held_by(id_of(i), now)?.slot_id == at.map(id_of) }
    expect db.bookings.get(client_id)?.grace_until is none
  }
}

test "the line is served just as the model says" (
  drawn: Scene,
  all_settled: List<(Time?, Wish, u8)>,
) {
  more = all_settled.map(((time, wish, place)) => Person { time, papers: :settled, wish, place })
  expect_as_modeled(Scene { free: drawn.free, people: drawn.people + more + regulars })
}

test "so it is when the only time for a late client to go to is the taker's own" {
  own = Time { starts_in: 49, length: each(1, 2), is_due: true, poster: each(Poster.all) }
  late = Time { starts_in: 25, length: each(1, 2), is_due: true, poster: :max }
  people = [Person { ..regulars[0], time: late }, Person { ..regulars[1], time: own }]
  expect_as_modeled(Scene { free: [], people })
}
