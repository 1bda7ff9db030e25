// Mails each update to its client, who may not have the page open. The job is saved with the
// update, so a crash or a mail outage only delays it.
import error
import json { Json }
import smtp
import server/jobs
import server/mail
import ./mail_settings { Mailer }
import ./office_clock { OfficeClock }
import ./state { database, Event }
import ./wording

// An update that's waiting to be mailed. `accountant_id` is whom the client's time was with when it
// was queued. held_up_mail.stet decides what it says by the time that it's sent.
pub data Letter { client_id: Text, event: Event, accountant_id: Text? }

pub Letter is Json { is_saved = true }

pub data Letters {}

pub Letters is jobs.Queue {
  name = "letters"
  Value = Letter
}

// Runs until the server stops. `account_mail.send_links` logs what's wrong with the settings.
pub fn send_letters() {
  (mailer, site_url) = (mail_settings.mailer(), mail_settings.site_url()) catch _ { return }

  // A client's mails go one at a time, so that one that's slow can't be passed by a newer one.
  options = jobs.Options { max_concurrent_per_owner: 1 }
  Letters {}.run_calls(
    database,
    :one_peer,
    job => send(mailer, site_url, job.value),
    options: options,
  )
}

// If this fails, it's called again later, perhaps after a newer letter has gone.
fn send(mailer: Mailer, site_url: Href, letter: Letter) {
  member = database.members().get(letter.client_id) else return
  if member.disabled { return }
  mailing = database.state().mailing_for(letter, Clock.now()) else return
  address = smtp.Address.parse_international(member.name)
    else fail jobs.give_up(error.other("a client's address can't be mailed"))

  practice = copy database.state().practice
  message = wording.mail_message(mailing, OfficeClock(practice))
  email = smtp.Mail {
    sender: smtp.Mailbox { name: practice?.name else "", address: mailer.sender },
    to: [smtp.Mailbox { name: "", address }],
    subject: message.headline,
    text: "{message.headline}. {message.detail}\n\nSee your appointment and your papers as they are now:\n{site_url}\n",
  }

  with mail.Transport = mailer.relay { jobs.require_sent(mail.try_send("", email)) }
}
