// The appointment book, a week at a time.
import icons { Icon }
import locale
import time
import ../../src/account
import ../../src/book { Day, Week }
import ../../src/checklist { Hold }
import ../../src/practice
import ./dates
import ./entry_card { EntryCard }
import ./entry_dialog { EntryDialog }
import ./holds { HoldBadge }
import ./post_times { PostTimes }
import ./shell { Shell }
import ./take_on_times { TakeOnTimes }

view BookScreen(day: time.Date? = none) at "/book" in Shell {
  live me = await Server.account.me()
  live details = await Server.practice.details()
  live week = await Server.book.week(day)
  var is_posting = false

  <title>"Book"</title>
  <header>
    <h1>{week_title(@week)}</h1>
    <div class="row">
      <WeekLinks monday={@week.monday}/>
      if @me.duties.has(:take_on_times) { <TakeOnTimes/> }
      if @me.duties.has(:post_times) and @details is not none {
        <button class="primary" on.click={@is_posting = true}>
          <Icon name={icons.plus}/>"Post times"
        </button>
      }
    </div>
  </header>
  if @details is none {
    <p class="alert">
      if @me.duties.has(:run_practice) {
        <span>
          "Welcome. " <a href="/practice">"Set up the practice"</a> ", and then you can post times."
        </span>
      } else {
        "An admin has to set up the practice before times can be posted."
      }
    </p>
  }
  if @week.days.all(it => it.entries.is_empty()) {
    <p class="empty">"No times are posted for this week."</p>
  } else {
    <Tally week={@week}/>
    <div class="week">
      for one_day in @week.days if is_shown(one_day) {
        <DayColumn day={one_day} is_today={one_day.date == @week.today}/>
      }
    </div>
  }
  if @is_posting { <PostTimes week={@week} on.close={@is_posting = false}/> }
}

fn week_title(week: Week) -> Text {
  sunday = week.days.last()?.date else week.monday
  "{locale.date(week.monday, :month_and_day)} – {locale.date(sunday)}"
}

// A Saturday or a Sunday only takes up room if it has times.
fn is_shown(day: Day) -> Bool { day.date.weekday() <= 5 or not day.entries.is_empty() }

view WeekLinks(monday: time.Date) {
  <div class="row week-links">
    if monday.plus_days(-7) is some(earlier) {
      <a class="button icon" href="/book?day={earlier}" aria-label="Previous week">
        <Icon name={icons.chevron_left}/>
      </a>
    }
    <a class="button" href="/book">"This week"</a>
    if monday.plus_days(7) is some(later) {
      <a class="button icon" href="/book?day={later}" aria-label="Next week">
        <Icon name={icons.chevron_right}/>
      </a>
    }
  </div>
}

view DayColumn(day: Day, is_today: Bool) {
  var open_id: Text? = none

  <div class="day" aria-current={if is_today { "date" }}>
    <h2>{dates.without_year(day.date)}</h2>
    for entry in day.entries key entry.time.id {
      <EntryCard entry={entry} on.click={@open_id = entry.time.id}/>
    }
    if day.entries.is_empty() { <p class="muted">"No times"</p> }
    if day.entries.first_where(it => it.time.id == @open_id) is some(entry) {
      <EntryDialog entry={entry} day={day} on.close={@open_id = none}/>
    }
  </div>
}

// Counts the week's times that are still to come.
view Tally(week: Week) {
  live entries = week.days.flat_map(day => day.entries)
  live withheld = @entries.count(it => it.occupancy is :withheld)

  <dl class="tally">
    for hold in [
      Hold.firm,
      Hold.penciled,
      Hold.open,
      Hold.closed,
      Hold.awaiting_list,
      Hold.withheld,
    ] {
      count = @entries.count(it => it.occupancy is :held(holder) and holder.status.hold == hold)
      if hold is not :withheld or count > 0 {
        <div><dt><HoldBadge hold={hold}/></dt><dd>{count}</dd></div>
      }
    }
    <div><dt>"Free"</dt><dd>{@entries.count(it => it.occupancy is :free)}</dd></div>
    if @withheld > 0 { <div><dt>"Withheld"</dt><dd>{@withheld}</dd></div> }
  </dl>
}
