// A client's appointment, and what could happen to it.
import locale
import time
import widgets/dialog
import ../../src/appointment
import ../../src/listed_time { Appointment, ListedTime }
import ../../src/practice
import ./dates
import ./holds { HoldBadge }
import ./request_words { ending_warning }

pub view AppointmentCard(appointment: Appointment, today: time.Date, is_standing_by: Bool) {
  live details = Server.practice.details()
  live booked = appointment.time

  <div class="card stack appointment" data-hold={appointment.status.hold.name}>
    <div class="card-title">
      <p class="eyebrow">"Your appointment"</p>
      <HoldBadge hold={appointment.status.hold} reader={:client}/>
    </div>
    <div>
      <h2>{dates.in_full(@booked.starts)}</h2>
      <p class="muted">"{@booked.minutes} minutes with {@booked.accountant}"</p>
      if @details is some(some(office)) { <p class="muted">{office.contact}</p> }
    </div>
    <p class="outlook"><Outlook appointment={appointment} today={today}/></p>
    <div class="row">
      <a class="button" href="/times">"Change time"</a>
      <button class="ghost" on.click={await give_up(@booked, is_standing_by)}>"Give it up"</button>
    </div>
  </div>
}

view Outlook(appointment: Appointment, today: time.Date) {
  (due, opens) = (appointment.time.due, appointment.status.opens)

  match appointment.status.hold {
    :withheld => {
      <strong>"{appointment.time.accountant} is no longer available."</strong>
      "Please choose another time."
    }
    :awaiting_list => {
      <strong>"Papers will be due {dates.day_and_time(due)}."</strong>
      "Nobody can take this time while you're waiting for your list."
    }
    :penciled => {
      <strong>
        "Opens to others {dates.day_and_time(opens)}, {locale.relative_date(opens.date, today)}."
      </strong>
      "If papers are still missing then, a client who is ready may take this time, and you'd move to the next free one that's at least as long."
    }
    :open => {
      cause = if opens == due { "papers were due" } else { "your day's grace ended" }
      <strong>"Open to others, since {cause} {dates.day_and_time(opens)}."</strong>
      "It's open until {dates.day_and_time(appointment.status.closes)}, unless your papers are in first. A client who is ready may take it, but only if a later time that's at least as long is free for you."
    }
    :closed => {
      <strong>"This time can't be taken."</strong>
      "It's now too close for anyone to move you. Papers are still missing, so please bring them in."
    }
    :firm => {
      <strong>"All of your papers are in."</strong>
      "No other client can take this time."
    }
  }
}

fn give_up(take booked: ListedTime, is_standing_by: Bool) {
  detail = "Anyone can then book it. Your checklist stays as it is."
  is_sure = await dialog.confirm(
    "Give up {dates.day_and_time(booked.starts)}?",
    detail: if is_standing_by { "{detail} {ending_warning}" } else { detail },
    accept: "Give up this time",
    decline: "Keep it",
    is_destructive: true,
  )
  if is_sure { await Server.appointment.give_up(booked.id) }
}
