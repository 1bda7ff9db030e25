// The words in which a client is told of each event.
import ./office_clock { OfficeClock }
import ./state { Event, Mailing }

pub data Message { headline: Text, detail: Text }

pub fn mail_message(mailing: Mailing, clock: OfficeClock) -> Message {
  var mailed = message(mailing.event, clock)
  if mailing.adds_accountant_left {
    mailed.detail += " However, its accountant is no longer available, so please choose another time."
  }

  mailed
}

pub fn message(event: Event, clock: OfficeClock) -> Message {
  match event {
    :moved(from, to) => Message {
      headline: "Your appointment has moved to {clock.words(to)}",
      detail: "Papers were still missing while {clock.words(from)} was open to others, so it went to a client who was ready. The new time is only firm once your papers are in. If it doesn't suit you, you can choose another.",
    }
    :booked(starts) => Message {
      headline: "We've booked you for {clock.words(starts)}",
      detail: "Like any time, it's firm once all of your papers are in.",
    }
    :served(_, starts, accountant, replaces) => {
      instead = replaces.map(at => ", and replaces {clock.words(at)}") else ""
      Message {
        headline: "Your new time is {clock.words(starts)}",
        detail: "It's with {accountant}{instead}. That meets your request to stand by.",
      }
    }
    :taken_on(_, starts, accountant) => Message {
      headline: "Your appointment on {clock.words(starts)} is now with {accountant}",
      detail: "They've taken it on from a colleague. That doesn't change when it starts, or when your papers are due.",
    }
    :accountant_left(_, starts) => Message {
      headline: "Your accountant for {clock.words(starts)} is no longer available",
      detail: "You still have that time, but please choose another.",
    }
    :accountant_back(_, starts, accountant) => Message {
      headline: "Your appointment on {clock.words(starts)} stands",
      detail: "{accountant} can see you then, so you needn't choose another time.",
    }
    :called_off(starts) => Message {
      headline: "Your appointment on {clock.words(starts)} is called off",
      detail: "The practice has taken that time out of the book. Please choose another.",
    }
    :papers_asked(count) => Message {
      headline: "Your accountant needs {count.with_noun("paper", "papers")}",
      detail: "An appointment is only firm once everything on your list is in.",
    }
    :papers_missing(count) => Message {
      headline: "{count.with_noun("paper is", "papers are")} missing",
      detail: "Your accountant needs everything on your list, and an appointment is only firm once it's all in.",
    }
    :all_in => Message {
      headline: "All of your papers are in",
      detail: "No other client can take a time that you hold or choose.",
    }
    :missing_again => Message {
      headline: "A paper is missing after all",
      detail: "Any time that you hold is in pencil again until everything on your list is in.",
    }
    :list_cleared => Message {
      headline: "Your list of papers has been cleared",
      detail: "Your accountant will give you a new one. Until then, nobody can take a time that you hold.",
    }
    :due_soon(due) => Message {
      headline: "Your papers are due {clock.words(due)}",
      detail: "If any are still missing then, a client who is ready may take your time.",
    }
    :grace_ends(opens) => Message {
      headline: "Your time opens to others {clock.words(opens)}",
      detail: "That's after a day's grace. If papers are still missing then, a client who is ready may take it.",
    }
    :due_while_withheld(due, opens) => Message {
      headline: if opens == due {
        "Your papers are due {clock.words(due)}"
      } else {
        "Your day's grace ends {clock.words(opens)}"
      },
      detail: "Nobody can take your time while its accountant is unavailable. If they come back, or a colleague takes it on, you could lose it from then while papers are missing.",
    }
    :opened(starts) => Message {
      headline: "Your time on {clock.words(starts)} is open to others",
      detail: "It's still yours for now, and becomes firm as soon as your last paper is in.",
    }
  }
}
