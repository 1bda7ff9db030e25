// Tells a client what choosing a time will mean, and asks them to confirm it.
import router
import widgets/dialog
import ../../src/appointment { Choice, Overview }
import ../../src/state { Promise }
import ./dates
import ./request_words { ending_warning }

// What was on the screen at the press, so that the call is for just what the client was asked
// about. If anything changes while they decide, the server tells them.
pub data Question { choice: Choice, overview: Overview }

pub view ConfirmChoice(question: Question, on.close) {
  live choice = question.choice
  live verb = verb_for(question)
  live title = "{@verb} {dates.day_and_time(@choice.time.starts)}?"

  <dialog.Dialog aria-label={@title} on.close={on.close()}>
    <h2>{@title}</h2>
    <form
      on.submit={
        instead_of = question.overview.appointment?.time.id
        promise = promise_in(question)
        if @choice.is_held {
          await Server.appointment.take_over(@choice.time.id, instead_of, promise)
        } else {
          await Server.appointment.pencil_in(@choice.time.id, instead_of, promise)
        }

        router.push("/")
      }
    >
      <p class="muted">"{@choice.time.minutes} minutes with {@choice.time.accountant}"</p>
      <p>{outlook(question)}</p>
      if question.overview.appointment is some(booked) {
        <p>"You'll give up {dates.day_and_time(booked.time.starts)}."</p>
        if question.overview.standby is not none { <p class="alert warning">{ending_warning}</p> }
      }
      <footer>
        <button type="button" on.click={on.close()}>"Back"</button>
        <button class="primary" autofocus>"{@verb} this time"</button>
      </footer>
    </form>
  </dialog.Dialog>
}

fn promise_in(question: Question) -> Promise {
  Promise {
    accountant_id: question.choice.accountant_id,
    is_firm: question.overview.standing is :complete,
  }
}

fn verb_for(question: Question) -> Text {
  if question.choice.is_held { return "Take" }
  if question.overview.standing is :complete { "Book" } else { "Pencil in" }
}

fn outlook(question: Question) -> Text {
  choice = question.choice
  if choice.is_held {
    "The client who penciled it in will move to the next free time that's at least as long. Neither of you is told who the other is."
  } else if promise_in(question).is_firm {
    "Your papers are in, so it will be firm at once."
  } else if choice.is_closed {
    "It's so soon that nobody can take it from you, even if papers are missing."
  } else if choice.is_due {
    "Its papers are due already, so while any of yours are missing, a client who is ready may take it."
  } else {
    "Your papers will be due {dates.day_and_time(choice.time.due)}."
  }
}
