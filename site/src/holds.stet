// How the screens name and mark the hold that a client has on their time.
import icons { Icon }
import ../../src/checklist { Hold }

pub table hold_label(hold: Hold) -> Str {
  :awaiting_list => "Awaiting list"
  :penciled      => "Penciled in"
  :open          => "Open to others"
  :firm          => "Firm"
}

pub view HoldBadge(hold: Hold) {
  <span class="hold-badge" data-hold={hold.name}>
    match hold {
      :awaiting_list => <Icon name={icons.hourglass}/>
      :penciled => <Icon name={icons.pencil}/>
      :open => <Icon name={icons.lock_open}/>
      :firm => <Icon name={icons.stamp}/>
    }
    {hold_label(hold)}
  </span>
}
