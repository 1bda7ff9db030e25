// Where a client asks to stand by, or changes their request.
import editing { Draft }
import router
import time
import ../../share/posting { Weekday }
import ../../src/appointment { Overview }
import ../../src/request { Request }
import ../../src/standby
import ./dates
import ./layout { Field }
import ./request_words
import ./shell { Shell }
import ./weekdays { WeekdayBoxes }

view StandByScreen() at "/stand-by" in Shell {
  live overview = await Server.appointment.mine()
  live accountants = await Server.standby.accountants()
  live saved = @overview.standby?.request
  var draft =
    Draft.of(@saved).preset((edit new) => if @saved is none { new.set(suggestion(@overview)) })

  <title>"Stand by"</title>
  <hgroup>
    <h1>"Stand by for an earlier time"</h1>
    <p>"Requests stand in line, oldest first. Changing yours sends it to the back."</p>
  </hgroup>
  <form
    class="card short-form"
    edits={edit @draft}
    key={1}
    on.submit={
      await Server.standby.ask(form)
      router.push("/")
    }
  >
    <div class="field-row">
      <Field label="First date" type="date" value={edit @draft.first_day} required/>
      <Field label="Last date" type="date" value={edit @draft.last_day} required/>
    </div>
    <WeekdayBoxes chosen={edit @draft.weekdays}/>
    <div class="field-row">
      <Field label="Earliest start" type="time" value={edit @draft.earliest} required/>
      <Field label="Latest start" type="time" value={edit @draft.latest} required/>
    </div>
    <label>
      "Accountant"
      <select value={edit @draft.accountant_id}>
        <option value="">"Any accountant"</option>
        for accountant in @accountants.sorted_by(it => it.name.lower_ascii()) {
          <option value={accountant.id}>{accountant.name}</option>
        }
        if @overview.standby is some(asked)
            and asked.accountant is none
            and asked.request.accountant_id is some(id) {
          <option value={id}>{request_words.accountant(asked)}</option>
        }
      </select>
    </label>
    <p class="muted">
      "Dates and times are on the office's clock. You'll only be given a time that's more than 24 hours away, and only once your papers are all in."
    </p>
    <p class="alert warning">
      <span>
        <strong>"When a time suits, you'll be moved to it without being asked again. "</strong>
        if @overview.appointment is some(booked) {
          "It will be earlier than {dates.day_and_time(booked.time.starts)} and at least as long, and you'll give that time up. "
        }
        "You'll be told here and by mail."
      </span>
    </p>
    <footer>
      <button type="button" on.click={router.push("/")}>"Cancel"</button>
      <button class="primary">
        if @saved is none { "Stand by" } else { "Save request" }
      </button>
    </footer>
  </form>
}

// Any time in the next month.
fn suggestion(overview: Overview) -> Request {
  Request {
    first_day: overview.today,
    last_day: overview.today.plus_months(1) else overview.today,
    weekdays: Weekday.all,
    earliest: time.TimeOfDay { hour: 0, minute: 0, second: 0, ms: 0 },
    latest: time.TimeOfDay { hour: 23, minute: 59, second: 0, ms: 0 },
    accountant_id: none,
  }
}
