// One time in the staff's book.
import icons { Icon }
import locale
import ../../src/book { Entry }
import ./holds { HoldBadge }

pub view EntryCard(entry: Entry, ...button) {
  <button
    class="plain entry"
    class.past={entry.has_started}
    data-hold={if not entry.has_started { entry.holder?.status.hold.name }}
    ...
  >
    <span class="line">
      <time>{locale.time(entry.time.starts.time)}</time>
      <small>{entry.time.accountant}</small>
    </span>
    if entry.holder is some(holder) {
      <strong>{holder.name}</strong>
      if not entry.has_started {
        <span class="line">
          if not entry.is_withheld { <HoldBadge hold={holder.status.hold}/> }
          if holder.progress.asked > 0 {
            <small class="count" data-tip="Papers in">
              "{holder.progress.received}/{holder.progress.asked}"
            </small>
          }
        </span>
      }
    } else {
      <span class="muted">
        if entry.has_started {
          "Not booked"
        } else if entry.is_withheld {
          "Withheld"
        } else {
          "Free"
        }
      </span>
    }
    if entry.is_withheld {
      <small class="left danger"><Icon name={icons.user_x}/>"Accountant has left"</small>
    }
  </button>
}
