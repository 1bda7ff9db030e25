// A client's request to stand by, or else the offer of one.
import widgets/dialog
import ../../src/checklist { Standing }
import ../../src/standby { ListedRequest }
import ./request_words

pub view StandbyCard(standby: ListedRequest?, standing: Standing) {
  <div class="card stack standby">
    if standby is some(asked) {
      <h2>"You're standing by"</h2>
      if standing is :complete {
        <p class="muted">"When a time suits and it's your turn, you'll be moved to it and told."</p>
      } else {
        <p class="alert warning">
          "Your request is waiting for your list to be complete. It keeps its place in line."
        </p>
      }
      <dl>
        <dt>"Dates"</dt>
        <dd>{request_words.dates(asked.request)}</dd>
        <dt>"Days"</dt>
        <dd>{request_words.days(asked.request)}</dd>
        <dt>"Starting"</dt>
        <dd>{request_words.starts(asked.request)}</dd>
        <dt>"With"</dt>
        <dd>{request_words.accountant(asked)}</dd>
      </dl>
      <div class="row">
        <a class="button" href="/stand-by">"Change request"</a>
        <button class="ghost" on.click={await withdraw()}>"Withdraw it"</button>
      </div>
    } else {
      <h2>"Want an earlier time?"</h2>
      <p class="muted">
        "Say once which times would suit, and you'll be given one when it comes up."
      </p>
      <div class="row"><a class="button" href="/stand-by">"Stand by"</a></div>
    }
  </div>
}

fn withdraw() {
  is_sure = await dialog.confirm(
    "Withdraw your request?",
    detail: "You'll lose your place in line. This doesn't give up any time that you hold.",
    accept: "Withdraw my request",
    decline: "Keep it",
    is_destructive: true,
  )
  if is_sure { await Server.standby.withdraw() }
}
