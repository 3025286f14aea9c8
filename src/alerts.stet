// Emails a parent when someone else's change leaves a ride of theirs short, gives it a warning or
// makes a handover of theirs miss, and the organizers when a ride is canceled. An email may be read
// by anyone who sees the mailbox, so none has a child's name or address. Callers give ids, and
// every name comes from `MailNames`. The queues are only `pub` for upgrade.stet to reword.
import error
import json { Json }
import smtp
import zone
import server/backend
import server/jobs
import server/mail
import server/saved_state { Tx }
import ../share/handover { Handover }
import ../share/ride { Direction, Ride, SchoolTime, this_monday }
import ../share/roster { ParentId, Roster }
import ../share/trip { Trip }
import ./mail_settings { Mailer }
import ./mail_wording { Author, MailNames }
import ./state { database }

// ## A driver's own rides

pub type Concern = shortfall | warning

table Concern.subject(self) -> Str {
  :shortfall => "A ride of yours is short of a booster"
  :warning   => "A ride of yours has a warning"
}

table Concern.harm(self) -> Str {
  :shortfall => "a child would be without a booster"
  :warning   => "a child's stop or the car may be wrong"
}

pub data Alert {
  driver: Text,
  changed_by: Text,
  rides: List<ShortRide>,
  concern: Concern = :shortfall,
}

// The reasons are saved in words, since the plan may change again before they're sent. A warning
// has none, and nor does an alert that an earlier release saved.
pub data ShortRide { id: Text, when: Text, reasons: List<Text> = [] }

Alert is Json { is_saved = true }
ShortRide is Json { is_saved = true }

pub data Alerts {}

Alerts is jobs.Queue {
  name = "alerts"
  Value = Alert
}

pub fn add_shortfalls(edit tx: Tx, lists: Roster, by: Author, trips: [Trip]) {
  if trips.is_empty() { return }
  names = MailNames(lists)
  rides = trips.map(trip => (copy trip.ride, names.why_short(trip)))
  add(edit tx, :shortfall, names.author(by), rides)
}

pub fn add_warnings(edit tx: Tx, lists: Roster, by: Author, rides: [Ride]) {
  if rides.is_empty() { return }
  changed_by = MailNames(lists).author(by)
  add(edit tx, :warning, changed_by, rides.map(ride => (copy ride, List<Text>())))
}

// Each driver gets one email, however many of their rides are listed. Each comes with its reasons.
fn add(edit tx: Tx, concern: Concern, changed_by: Str, rides: [(Ride, List<Text>)]) {
  var by_driver = Map<Text, List<ShortRide>>()
  for (ride, reasons) in rides {
    when = day_and_time(ride.plan.start())
    by_driver.get_or_insert(ride.driver, []).push(ShortRide { id: ride.id, when, reasons })
  }

  for driver, theirs in by_driver {
    Alerts {}.add(edit tx, driver, Alert { driver, changed_by, rides: theirs, concern })
  }
}

Alert is Email {
  fn recipient(self) -> ParentId { @driver }
  fn subject(self) -> Text { @concern.subject() }

  fn text(self, site_url: Href) -> Text {
    items = @rides.map(ride => Item {
      lines: [copy ride.when] + ride.reasons,
      link: "{site_url}/rides/{ride.id}",
    })

    framed(@changed_by, "{@concern.harm()} when you drive on", items)
  }
}

// ## Handovers that will miss
// The email doesn't name the booster, which may be named after a child.

pub data Miss { parent: Text, changed_by: Text, times: List<SchoolTime> }

Miss is Json { is_saved = true }

pub data Misses {}

Misses is jobs.Queue {
  name = "misses"
  Value = Miss
}

// Each parent gets one email, however many of their handovers are listed.
pub fn add_misses(edit tx: Tx, lists: Roster, by: Author, handovers: [Handover]) {
  if handovers.is_empty() { return }
  changed_by = MailNames(lists).author(by)
  var by_parent = Map<Text, List<SchoolTime>>()
  for handover in handovers {
    by_parent.get_or_insert(handover.parent, []).push(handover.errand.at())
  }

  for parent, times in by_parent {
    Misses {}.add(edit tx, parent, Miss { parent, changed_by, times })
  }
}

Miss is Email {
  fn recipient(self) -> ParentId { @parent }
  fn subject(self) -> Text { "A handover of yours won't find its booster" }

  fn text(self, site_url: Href) -> Text {
    items = @times.map(at => Item {
      lines: [day_and_time(at)],
      link: "{site_url}/driving?week={this_monday(at)}",
    })

    framed(@changed_by, "you won't find the booster to hand over on", items)
  }
}

// ## Canceled rides

pub data Cancellation { organizer: Text, changed_by: Text, rides: List<CanceledRide> }

// `driver` is their name.
pub data CanceledRide { driver: Text, start: SchoolTime, direction: Direction }

Cancellation is Json { is_saved = true }

pub data Cancellations {}

Cancellations is jobs.Queue {
  name = "cancellations"
  Value = Cancellation
}

pub fn add_cancellation(edit tx: Tx, organizer: Str, lists: Roster, by: Author, canceled: [Ride]) {
  names = MailNames(lists)
  rides = canceled.map(ride => CanceledRide {
    driver: names.parent(ride.driver),
    start: ride.plan.start(),
    direction: ride.plan.direction,
  })

  changed_by = names.author(by)
  Cancellations {}.add(edit tx, organizer, Cancellation { organizer, changed_by, rides })
}

Cancellation is Email {
  fn recipient(self) -> ParentId { @organizer }
  fn subject(self) -> Text { "A ride has been canceled" }

  fn text(self, site_url: Href) -> Text {
    items = @rides.map(ride => {
      way = if ride.direction is :to_school { "to school" } else { "from school" }
      Item {
        lines: ["{ride.driver}'s ride {way} on {day_and_time(ride.start)}"],
        link: "{site_url}/?week={this_monday(ride.start)}",
      }
    })

    framed(@changed_by, "children may have no ride. Canceled", items)
  }
}

// ## What every kind shares

trait Email {
  recipient(self) -> ParentId
  subject(self) -> Text
  text(self, site_url: Href) -> Text
}

// One ride or handover, as an email lists it.
data Item { lines: List<Text>, link: Href }

fn framed(changed_by: Str, harm: Str, items: [Item]) -> Text {
  var text: Text = "After a change by {changed_by}, {harm}:\n"
  for item in items { text.add("\n{item.lines.join("\n")}\n{item.link}\n") }
  text
}

fn day_and_time(start: SchoolTime) -> Text { zone.format("%A, %B %-d at %-I:%M %p", start) }

// This runs until the server stops. account_mail.stet logs what's wrong with the settings.
fn keep_sending<Q: jobs.Queue of Email>(queue: Q) {
  (mailer, site_url) = (mail_settings.mailer(), mail_settings.site_url()) catch _ { return }
  queue.run_calls(
    database,
    :one_peer,
    job => send(mailer, site_url, job.idempotency_key, job.value),
  )
}

pub fn add_senders(edit router: backend.Router) {
  router.background(() => keep_sending(Alerts {}))
  router.background(() => keep_sending(Misses {}))
  router.background(() => keep_sending(Cancellations {}))
}

fn send(mailer: Mailer, site_url: Href, key: Str, email: any Email) {
  member = database.members().get(email.recipient()) else return
  if member.disabled { return }
  address =
    smtp.Address.parse_international(member.name) else fail jobs.give_up(error.other("bad address"))
  message = smtp.Mail {
    sender: smtp.Mailbox { name: "", address: mailer.sender },
    to: [smtp.Mailbox { name: "", address }],
    subject: email.subject(),
    text: email.text(site_url),
  }

  jobs.require_sent(mail.try_send_smtp(mailer.relay, key, message))
}
