// Emails a driver when someone else's change leaves a ride of theirs short, or gives it a warning.
import error
import json { Json }
import smtp
import zone
import server/jobs
import server/mail
import server/saved_state { Tx }
import ../share/ride { Ride }
import ./mail_settings { Mailer }
import ./state { database }

pub type Concern = shortfall | warning

table Concern.subject(self) -> Str {
  :shortfall => "A ride of yours is short of a booster"
  :warning   => "A ride of yours has a warning"
}

table Concern.harm(self) -> Str {
  :shortfall => "a child would be without a booster"
  :warning   => "a child's stop or the car may be wrong"
}

// An email may be read by anyone who sees the mailbox, so this has no child's name or address.
data Alert { driver: Text, changed_by: Text, rides: List<ShortRide>, concern: Concern = :shortfall }
data ShortRide { id: Text, when: Text }

Alert is Json { is_saved = true }
ShortRide is Json { is_saved = true }

data Alerts {}

Alerts is jobs.Queue {
  name = "alerts"
  Value = Alert
}

// Each driver gets one email, however many of their rides are listed.
pub fn add(edit tx: Tx, concern: Concern, changed_by: Str, rides: [Ride]) {
  var by_driver = Map<Text, List<ShortRide>>()
  for ride in rides {
    when = zone.format("%A, %B %-d at %-I:%M %p", ride.plan.start())
    by_driver.get_or_insert(ride.driver, []).push(ShortRide { id: ride.id, when })
  }

  for driver, theirs in by_driver {
    Alerts {}.add(edit tx, driver, Alert { driver, changed_by, rides: theirs, concern })
  }
}

// Runs until the server stops. account_mail.stet logs what's wrong with the settings.
pub fn send_all() {
  (mailer, site_url) = (mail_settings.mailer(), mail_settings.site_url()) catch _ { return }
  Alerts {}.run_calls(database, :one_peer, job => send(mailer, site_url, job))
}

fn send(mailer: Mailer, site_url: Href, job: jobs.Job<Alert>) {
  driver = database.members().get(job.value.driver) else return
  if driver.disabled { return }
  address =
    smtp.Address.parse_international(driver.name) else fail jobs.give_up(error.other("bad address"))
  message = smtp.Mail {
    sender: smtp.Mailbox { name: "", address: mailer.sender },
    to: [smtp.Mailbox { name: "", address }],
    subject: job.value.concern.subject(),
    text: job.value.text(site_url),
  }

  jobs.require_sent(mail.try_send_smtp(mailer.relay, job.idempotency_key, message))
}

fn Alert.text(self, site_url: Href) -> Text {
  var text: Text = "After a change by {@changed_by}, {@concern.harm()} when you drive on:\n"
  for ride in @rides {
    link: Href = "{site_url}/rides/{ride.id}"
    text.add("\n{ride.when}\n{link}\n")
  }

  text
}
