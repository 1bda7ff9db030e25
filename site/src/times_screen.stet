// Where a client chooses a time.
import icons { Icon }
import locale
import time
import ../../src/appointment { Choice }
import ../../src/listed_time { Appointment }
import ./confirm_choice { ConfirmChoice, Question }
import ./dates
import ./shell { Shell }

const days_at_once = 10

view TimesScreen() at "/times" in Shell {
  live overview = await Server.appointment.mine()
  live choices = await Server.appointment.choices()
  live days = days_of(@choices)
  var shown_days = days_at_once
  var question: Question? = none

  <title>"Choose a time"</title>
  <header>
    <hgroup>
      <h1>"Choose a time"</h1>
      <p>
        if @overview.appointment is some(booked) {
          "{own_time(booked, @overview.standby is not none)} "
        }
        if @overview.standing is :complete {
          "Your papers are in, so whichever you choose is firm."
        } else {
          "Once your papers are in, you can also take times whose clients aren't ready."
        }
      </p>
    </hgroup>
    <a class="button" href="/stand-by">
      if @overview.standby is none { "Stand by" } else { "Change standby request" }
    </a>
  </header>
  if @choices.is_empty() {
    <p class="empty">
      "No times are free just now. New ones appear here as soon as they're posted."
    </p>
  }
  <ul class="days">
    for day in @days[..min(@shown_days, @days.size)] key day {
      <li>
        <h2>{dates.long_day(day)}</h2>
        <div class="choices">
          for choice in @choices if choice.time.starts.date == day key choice.time.id {
            <ChoiceButton
              choice={choice}
              on.choose={@question = Question { choice, overview: @overview }}
            />
          }
        </div>
      </li>
    }
  </ul>
  if @days.size > @shown_days {
    <div><button on.click={@shown_days += days_at_once}>"Show later days"</button></div>
  }
  if @question is some(asked) {
    <ConfirmChoice question={asked} on.close={@question = none}/>
  }
}

// What could become of the time that they have, if they choose no other.
fn own_time(booked: Appointment, is_standing_by: Bool) -> Text {
  have = "You have {dates.day_and_time(booked.time.starts)}"
  standby = if is_standing_by { " Standby may replace it." } else { "" }
  match booked.status.hold {
    :withheld => "{have}, but its accountant is no longer available."
    :open => "{have}, which is open to others.{standby}"
    :penciled => "{have}, which opens to others {dates.day_and_time(booked.status.opens)} if papers are still missing.{standby}"
    :awaiting_list | :closed | :firm if is_standing_by => "{have}.{standby}"
    :awaiting_list | :closed | :firm => "{have}, and keep it until you choose another."
  }
}

// The choices come in order, so each day's are together.
fn days_of(choices: [Choice]) -> List<time.Date> {
  var days = List<time.Date>()
  for choice in choices {
    if days.last() != choice.time.starts.date { days.push(choice.time.starts.date) }
  }

  days
}

view ChoiceButton(choice: Choice, on.choose) {
  live verb = if choice.is_held { "Take" } else { "Choose" }
  live length = "{choice.time.minutes} minutes"

  <button
    class="plain choice"
    class.held={choice.is_held}
    aria-label="{@verb} {dates.day_and_time(choice.time.starts)} with {choice.time.accountant}"
    aria-description={@length}
    on.click={on.choose()}
  >
    <strong>{locale.time(choice.time.starts.time)}</strong>
    <small>{@length}</small>
    <small>{choice.time.accountant}</small>
    if choice.is_held {
      <small class="note"><Icon name={icons.lock_open}/>"Open to you"</small>
    }
  </button>
}
