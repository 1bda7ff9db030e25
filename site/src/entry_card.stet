// One time in the staff's book.
import icons { Icon }
import locale
import ../../src/book { Entry, Holder }
import ./holds { HoldBadge, hold_label }

pub view EntryCard(entry: Entry, ...button) {
  <button
    class="plain entry"
    class.past={entry.occupancy is :started(_)}
    data-hold={if entry.occupancy is :held(holder) { holder.status.hold.name }}
    ...
  >
    <span class="line">
      <time>{locale.time(entry.time.starts.time)}</time>
      <small>{entry.time.accountant}</small>
    </span>
    match entry.occupancy {
      :free => <span class="muted">"Free"</span>
      :withheld => {
        <span class="muted">"Withheld"</span>
        <LeftLine/>
      }
      :held(holder) => <HolderLines holder={holder}/>
      :started(some(holder)) => <strong>{holder.name}</strong>
      :started(none) => <span class="muted">"Not booked"</span>
    }
  </button>
}

view HolderLines(holder: Holder) {
  <strong>{holder.name}</strong>
  match holder.status.hold {
    // These words are too long to go beside the count.
    :withheld => {
      <span class="line"><PaperCount holder={holder}/></span>
      <LeftLine/>
    }
    else => <span class="line">
      <HoldBadge hold={holder.status.hold}/><PaperCount holder={holder}/>
    </span>
  }
}

view PaperCount(holder: Holder) {
  if holder.progress.asked > 0 {
    <small class="count" data-tip="Papers in">
      "{holder.progress.received}/{holder.progress.asked}"
    </small>
  }
}

view LeftLine() {
  <small class="left danger"><Icon name={icons.user_x}/>{hold_label(:withheld, :staff)}</small>
}
