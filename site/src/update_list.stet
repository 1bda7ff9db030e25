// What a client has been told, newest first.
import ../../src/updates { Update }
import ./dates

const shown_at_first = 4

pub view UpdateList(title: Str, updates: List<Update>, marks_unseen: Bool = false) {
  var shows_all = false

  if not updates.is_empty() {
    <div class="card stack">
      <h2>{title}</h2>
      <ul class="updates">
        for i, update in updates if @shows_all or i < shown_at_first {
          <li>
            <p>{update.message.headline}</p>
            <small>{dates.day_and_time(update.at)}</small>
            if marks_unseen and update.needs_notice {
              <span class="badge warning">"Not seen yet"</span>
            }
          </li>
        }
      </ul>
      if updates.size > shown_at_first and not @shows_all {
        <div><button class="link" on.click={@shows_all = true}>"Show earlier ones"</button></div>
      }
    </div>
  }
}

// Stays at the top of the client's screen until they say that they've seen it. It's the newest
// change to their time, since that replaces any before it. But news of its accountant doesn't
// replace a new time, so then it's both.
pub view UnseenChange(updates: List<Update>) {
  if updates.first_where(it => it.needs_notice) is some(update) {
    new_time = updates.first_where(it => it.needs_notice and not it.keeps_time)
    <div class="change" role="alert">
      if update.keeps_time and new_time is some(earlier) {
        <p><strong>{earlier.message.headline}</strong> {earlier.message.detail}</p>
      }
      <p><strong>{update.message.headline}</strong> {update.message.detail}</p>
      <button class="primary" on.click={await Server.updates.mark_seen(update.id)}>"Got it"</button>
    </div>
  }
}
