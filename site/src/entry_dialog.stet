// What staff can do with one time in the book.
import text_search
import widgets/combobox { Option, SearchableSelect }
import widgets/dialog
import ../../src/book { Day, Entry, Holder }
import ../../src/clients
import ../../src/desk
import ../../src/listed_time { ListedTime }
import ./dates
import ./holds { HoldBadge, OpeningNote }
import ./progress { ProgressBar }

pub view EntryDialog(entry: Entry, day: Day, on.close) {
  live title = dates.in_full(entry.time.starts)

  <dialog.Dialog class="roomy" aria-label={@title} on.close={on.close()}>
    <div class="stack">
      <hgroup>
        <h2>{@title}</h2>
        <p>
          "{entry.time.minutes} minutes with {entry.time.accountant}. Papers due {dates.day_and_time(entry.time.due)}."
        </p>
      </hgroup>
      match entry.occupancy {
        :free => {
          <PencilInForm time={entry.time} on.close={on.close()}/>
          <RemoveButtons entry={entry} day={day}/>
        }
        :withheld => {
          <LeftWarning time={entry.time}/>
          <div><button on.click={on.close()}>"Close"</button></div>
          <RemoveButtons entry={entry} day={day}/>
        }
        :held(holder) | :started(some(holder)) => <HeldTime
          entry={entry}
          holder={holder}
          key={holder.id}
          on.close={on.close()}
        />
        :started(none) => {
          <p>"Nobody booked this time."</p>
          <div><button on.click={on.close()}>"Close"</button></div>
        }
      }
    </div>
  </dialog.Dialog>
}

view LeftWarning(time: ListedTime) {
  <p class="alert warning">
    "{time.accountant} has left, so nobody new can have this time unless they come back or a colleague takes it on."
  </p>
}

view HeldTime(entry: Entry, holder: Holder, on.close) {
  var is_calling_off = false
  live is_to_come = entry.occupancy is :held(_)

  if @is_to_come and holder.status.hold is :withheld { <LeftWarning time={entry.time}/> }
  <div class="card-title">
    <strong>{holder.name}</strong>
    if @is_to_come {
      <span class="row">
        <ProgressBar progress={holder.progress}/><HoldBadge hold={holder.status.hold}/>
      </span>
    }
  </div>
  if @is_to_come {
    <OpeningNote status={holder.status}/>
  }
  if @is_calling_off {
    <form on.submit={await Server.desk.call_off(entry.time.id, holder.id)}>
      <p class="alert warning">
        "This takes the time out of the book, and tells {holder.name} to choose another. It can't be undone."
      </p>
      <footer>
        <button type="button" autofocus on.click={@is_calling_off = false}>"Keep it"</button>
        <button class="danger">"Call it off"</button>
      </footer>
    </form>
  } else {
    <div class="row">
      if @is_to_come {
        <button on.click={@is_calling_off = true}>"Call off…"</button>
      }
      <button class="end" autofocus on.click={on.close()}>"Close"</button>
      <a class="button primary" href="/clients/{holder.id}">"Open their file"</a>
    </div>
  }
}

view PencilInForm(time: ListedTime, on.close) {
  var typed = ""
  live clients = Server.clients.list()
  live options = @clients.map(
    all => all
      .filter(it => it.appointment is none and text_search.contains("{it.name} {it.email}", @typed))
      .map(it => Option { value: it.id, label: "{it.name} ({it.email})" })
  )

  // allow(unchecked-edit): the field starts blank, and the server refuses a time that is not free.
  <form
    on.submit={
      await Server.desk.pencil_in(time.id, form)
      await on.close()
    }
  >
    <label>
      "Client"
      <SearchableSelect
        name="client_id"
        placeholder="Name or email"
        options={@options}
        no_options="No client without a time matches."
        on.search={@typed = value}
        required
      />
    </label>
    <footer>
      <button type="button" on.click={on.close()}>"Close"</button>
      <button class="primary">"Pencil them in"</button>
    </footer>
  </form>
}

view RemoveButtons(entry: Entry, day: Day) {
  live same_day = day.entries
    .filter(it => it.occupancy is :free | :withheld and it.accountant_id == entry.accountant_id)
    .map(it => it.time.id)

  <div class="row remove">
    <button class="small" on.click={await Server.desk.remove_free([entry.time.id])}>
      "Remove this time"
    </button>
    if @same_day.size > 1 {
      <button class="small" on.click={await Server.desk.remove_free(@same_day)}>
        "Remove {entry.time.accountant}'s {@same_day.size} free times that day"
      </button>
    }
  </div>
}
