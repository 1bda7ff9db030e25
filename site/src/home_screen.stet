// A client's own screen: their appointment, and the papers that are still missing.
import icons { Icon }
import locale
import router
import ../../src/account
import ../../src/appointment { Overview }
import ../../src/office_clock { When }
import ./appointment_card { AppointmentCard }
import ./dates
import ./progress { ProgressBar, missing_count }
import ./shell { Shell }
import ./standby_card { StandbyCard }
import ./update_list { UnseenChange, UpdateList }

view HomeScreen() at "/" in Shell {
  live me = await Server.account.me()
  live overview = await Server.appointment.mine()

  task send_staff_to_the_book {
    run while @me.role is not :client

    router.replace("/book")
  }

  if @me.role is :client {
    <title>"Your appointment"</title>
    <hgroup>
      <h1>"Hello, {@me.name}"</h1>
      <p>{next_step(@overview)}</p>
    </hgroup>
    <UnseenChange updates={@overview.updates}/>
    <div class="two-columns own">
      if @overview.appointment is some(booked) {
        <AppointmentCard
          appointment={booked}
          today={@overview.today}
          is_standing_by={@overview.standby is not none}
        />
      } else {
        <NoAppointment last_visit={@overview.last_visit}/>
      }
      <OwnPapers overview={@overview}/>
      <div class="stack">
        <StandbyCard standby={@overview.standby} standing={@overview.standing}/>
        <UpdateList title="Updates" updates={@overview.updates}/>
      </div>
    </div>
  }
}

fn next_step(overview: Overview) -> Text {
  if overview.appointment?.status.hold == :withheld { return "You need a new time." }
  missing = missing_count(overview.progress).with_noun("paper", "papers")
  match (overview.appointment is not none, overview.standing) {
    (false, :complete) => "Your papers are all in, so any time that you choose is firm at once."
    (false, _) => "Start by penciling in a time."
    (true, :no_list) => "There's nothing to do until your list arrives."
    (true, :missing) => "Bring in {missing} to make your time firm."
    (true, :complete) => "You're all set."
  }
}

view NoAppointment(last_visit: When?) {
  <div class="card stack no-appointment">
    <Icon name={icons.calendar_plus}/>
    if last_visit is some(visit) {
      <h2>"Your last appointment was {dates.day_and_time(visit)}"</h2>
      <p class="muted">"You can book another whenever you need one."</p>
    } else {
      <h2>"You have no appointment"</h2>
      <p class="muted">"Any free time is yours to choose, whether or not your papers are in."</p>
    }
    <a class="button primary" href="/times">"Choose a time"</a>
  </div>
}

view OwnPapers(overview: Overview) {
  <div class="card stack">
    <div class="card-title">
      <h2>"Your papers"</h2>
      <ProgressBar progress={overview.progress}/>
    </div>
    if overview.papers.is_empty() {
      <p class="muted">"Your accountant will list the papers that they need from you here."</p>
    }
    <ul class="papers">
      for paper in overview.papers.sorted_by(it => it.received_on is not none) {
        <li class.missing={paper.received_on is none}>
          <Icon
            name={if paper.received_on is none { icons.circle_dashed } else { icons.circle_check }}
          />
          <span>{paper.name}</span>
          <small>
            if paper.received_on is some(day) { "Received {locale.date(day)}" } else { "Missing" }
          </small>
        </li>
      }
    </ul>
    if overview.standing is :missing {
      <p class="muted">
        "Bring or send them to the front desk. Each is ticked off here as it arrives."
      </p>
    }
  </div>
}
