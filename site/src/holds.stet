// How the screens name and mark the hold that a client has on their time.
import icons { Icon }
import ../../src/checklist { Hold }
import ../../src/listed_time { HoldStatus }
import ./dates

pub type Reader = staff | client

pub table hold_label(hold: Hold, reader: Reader) -> Str {
  :awaiting_list | _       => "Awaiting list"
  :penciled      | _       => "Penciled in"
  :open          | _       => "Open to others"
  :closed        | _       => "Can't be taken"
  :firm          | _       => "Firm"
  :withheld      | :staff  => "Accountant has left"
  :withheld      | :client => "Accountant unavailable"
}

pub view HoldBadge(hold: Hold, reader: Reader = :staff) {
  <span class="hold-badge" data-hold={hold.name}>
    match hold {
      :awaiting_list => <Icon name={icons.hourglass}/>
      :penciled => <Icon name={icons.pencil}/>
      :open => <Icon name={icons.lock_open}/>
      :closed => <Icon name={icons.lock}/>
      :firm => <Icon name={icons.stamp}/>
      :withheld => <Icon name={icons.user_x}/>
    }
    {hold_label(hold, reader)}
  </span>
}

// Tells staff whether a time whose papers are missing can be taken, and when.
pub view OpeningNote(status: HoldStatus) {
  (opens, closes) = (status.opens, status.closes)

  match status.hold {
    :penciled => <p class="muted">"Opens to others {dates.day_and_time(opens)}."</p>
    :open => <p class="muted">
      "Open to others since {dates.day_and_time(opens)}, until {dates.day_and_time(closes)}."
    </p>
    :closed => <p class="muted">"Papers are missing, but it's too late for anyone to take it."</p>
    :withheld => <p class="muted">"They keep this time, but need another."</p>
    :awaiting_list | :firm => {}
  }
}
