// The dialog in which an accountant posts a run of times.
import editing { Draft }
import router
import time
import widgets/dialog
import widgets/toasts
import ../../share/posting { Posting }
import ../../src/book { Week }
import ../../src/times
import ./layout { Field }
import ./weekdays { WeekdayBoxes }

pub view PostTimes(week: Week, on.close) {
  var draft = Draft<Posting>.blank().preset((edit new) => new.set(suggestion(week)))
  live count = @draft.value().map(plan => plan.days().size * plan.starts().size) else 0

  action post(plan: Posting) {
    skip if running

    posted = await Server.times.post(plan)
    toasts.show(summary(posted), kind: :success)
    router.push("/book?day={plan.days().first() else plan.first_day}")
    await on.close()
  }

  <dialog.Dialog class="roomy" aria-label="Post times" on.close={on.close()}>
    <h2>"Post times"</h2>
    <form edits={edit @draft} key={1} on.submit={post(form)}>
      <div class="field-row">
        <Field label="First day" type="date" value={edit @draft.first_day} required/>
        <Field label="Last day" type="date" value={edit @draft.last_day} required/>
      </div>
      <WeekdayBoxes chosen={edit @draft.weekdays}/>
      <div class="field-row">
        <Field label="From" type="time" value={edit @draft.from} required/>
        <Field label="Until" type="time" value={edit @draft.until} required/>
        <Field label="Minutes each" type="number" value={edit @draft.minutes} required/>
      </div>
      <Field
        label="Papers are due this many days before"
        type="number"
        value={edit @draft.lead_days}
        required
      />
      <p class="muted">
        "If a client's papers are still missing by then, a client who is ready may take their time."
      </p>
      <footer>
        <button type="button" on.click={on.close()}>"Cancel"</button>
        <button class="primary">"Post {@count.with_noun("time", "times")}"</button>
      </footer>
    </form>
  </dialog.Dialog>
}

// The mornings of what's left of the week that's on the screen.
fn suggestion(week: Week) -> Posting {
  first_day = if week.monday < week.today { week.today } else { week.monday }
  Posting {
    first_day,
    last_day: first_day.plus_days(max(0, 5 - first_day.weekday())) else first_day,
    weekdays: [:mon, :tue, :wed, :thu, :fri],
    from: time.TimeOfDay { hour: 9, minute: 0, second: 0, ms: 0 },
    until: time.TimeOfDay { hour: 12, minute: 0, second: 0, ms: 0 },
    minutes: 60,
    lead_days: week.lead_days,
  }
}

fn summary(posted: times.Posted) -> Text {
  added = "Posted {posted.added.with_noun("time", "times")}."
  if posted.skipped == 0 { return added }
  "{added} Skipped {posted.skipped} that had passed or overlapped your others."
}
