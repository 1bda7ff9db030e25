// Working through the standby line.
part of state

import tasks
import server/rules

// Both changes and the clock can make something possible, so this just looks every so often.
const look_interval = 10s

// Runs until the server stops. It saves nothing unless there's something to do.
pub fn keep_line_moving() {
  loop {
    if not database.state().run_out_ids(Clock.now()).is_empty() {
      database.change(rules.no_caller(), (db, tx) => db.drop_run_out(tx.now))
    }

    if tasks.sleep(look_interval) is :canceled { return }
  }
}
