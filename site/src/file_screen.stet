// One client's file, where the desk ticks off their papers.
import calls
import icons { Icon }
import locale
import widgets/dialog
import ../../src/account
import ../../src/clients { File }
import ../../src/listed_time { Appointment }
import ../../src/papers { ListedPaper }
import ./ask_for_papers { AskForPapers }
import ./dates
import ./holds { HoldBadge, OpeningNote }
import ./progress { ProgressBar }
import ./shell { Shell }
import ./update_list { UpdateList }

view FileScreen(id: Text) at "/clients/{id}" in Shell {
  live me = await Server.account.me()
  live file = await Server.clients.file(id)

  <title>{@file.client.name}</title>
  <hgroup>
    <h1>{@file.client.name}</h1>
    <p>{@file.client.email}</p>
  </hgroup>
  <div class="two-columns">
    <Checklist file={@file} may_edit={@me.duties.has(:write_lists)}/>
    <div class="stack">
      <TheirAppointment appointment={@file.client.appointment}/>
      <UpdateList title="What they've been told" updates={@file.updates} marks_unseen={true}/>
    </div>
  </div>
}

view TheirAppointment(appointment: Appointment?) {
  <div class="card stack appointment" data-hold={appointment?.status.hold.name}>
    <div class="card-title">
      <p class="eyebrow">"Appointment"</p>
      if appointment is some(booked) { <HoldBadge hold={booked.status.hold}/> }
    </div>
    if appointment is some(booked) {
      <div>
        <h2>{dates.in_full(booked.time.starts)}</h2>
        <p class="muted">"{booked.time.minutes} minutes with {booked.time.accountant}"</p>
        <p class="muted">"Papers due {dates.day_and_time(booked.time.due)}"</p>
        <OpeningNote status={booked.status}/>
      </div>
      <a href="/book?day={booked.time.starts.date}">"See it in the book"</a>
    } else {
      <p class="muted">"They have no time to come."</p>
      <a href="/book">"Find them one in the book"</a>
    }
  </div>
}

view Checklist(file: File, may_edit: Bool) {
  <div class="card stack">
    <div class="card-title">
      <h2>"Papers"</h2>
      <ProgressBar progress={file.client.progress}/>
    </div>
    if file.papers.is_empty() {
      <p class="muted">"Their time can't become firm until an accountant has given them a list."</p>
    }
    <ul class="papers" tabindex="-1">
      for paper in file.papers {
        <PaperRow paper={paper} client_id={file.client.id} may_edit={may_edit}/>
      }
    </ul>
    if may_edit {
      if not file.papers.is_empty() { <ClearList file={file}/> }
      <AskForPapers file={file}/>
    }
  </div>
}

view ClearList(file: File) {
  live decision = calls.deciding_on(file.papers)

  <div>
    <button
      class="link"
      on.click={
        is_sure = await dialog.confirm(
          "Clear {file.client.name}'s list?",
          detail: "Its papers and their ticks all go, and no time of theirs is firm until a new list is complete.",
          accept: "Clear the list",
          is_destructive: true,
        )
        if is_sure { await Server.papers.clear(file.client.id, @decision.seen) }
      }
    >
      "Start afresh, for a new year"
    </button>
  </div>
}

view PaperRow(paper: ListedPaper, client_id: Str, may_edit: Bool) {
  // The box shows the tick that's being saved. If the server refuses, the box goes back.
  live is_received = Server.papers.set_received.pending_for(paper.id)?.is_received
    else (paper.received_on is not none)

  <li>
    <label>
      <input
        type="checkbox"
        checked={@is_received}
        on.change={Server.papers.set_received(paper.id, client_id, checked)}
      />
      {paper.name}
    </label>
    if paper.received_on is some(day) {
      <small>"Received {locale.date(day)}"</small>
    }
    if may_edit {
      <button
        class="ghost icon small"
        aria-label="Remove {paper.name}"
        on.click={
          if await dialog.confirm(
            "Take {paper.name} off their list?",
            accept: "Remove",
            is_destructive: true,
          ) {
            await Server.papers.remove(paper.id, client_id)
          }
        }
      >
        <Icon name={icons.x}/>
      </button>
    }
  </li>
}
