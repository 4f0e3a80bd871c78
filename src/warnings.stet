// Mail to the haulers whose permits a change to a bridge has made stricter. They may be on the
// road, with no page open.
import error
import json { Json }
import smtp
import system
import time { Date }
import server/backend { Tx }
import server/jobs
import server/mail
import server/private_rows
import ../share/crossing { condition_for }
import ../share/margins
import ../share/trip { Trip }
import ../share/wording
import ./account_mail
import ./calendar
import ./mail_settings { Mailer }
import ./state { Bridge, database, State }
import ./terms

// A warning may wait for days, and overtake another, so its words are only chosen as it's sent.
pub data Warning { address: Text, number: Text }

pub Warning is Json {
  is_saved = true
  removed = ["subject", "text"]
}

data Warnings {}

Warnings is jobs.Queue {
  name = "warnings"
  Value = Warning

  // Refusing one hauler's warning would undo the whole batch that it's in, with everyone else's.
  max_backlog_from_jobs = system.no_limit
}

// Warns of the change that has this serial. A permit's warnings share one job, so that a hauler's
// waiting mail can't grow with the number of changes.
pub fn enqueue(edit db: State, edit tx: Tx, holder_id: Str, warning: Warning, serial: Int) {
  claim db.unsent.row(warning.number) is some(latest) and latest >= serial
  claim (jobs.Queue.add called) == ((old db).unsent.row(warning.number) is none)
  claim identical(db, State { ..old db, unsent: db.unsent })
  claim db.unsent.differs_only_at(old db.unsent, warning.number)

  waiting = db.unsent.get(warning.number)
  db.unsent.put(warning.number, max(serial, waiting else serial))
  if waiting is none {
    Warnings {}.add(edit tx, holder_id, warning)
  } else {
    Warnings {}.retry_now_for(edit tx, holder_id)  // Its next try may be ten minutes off.
  }
}

// Runs once a warning has been sent or dropped. It told of the changes through `told_serial`.
fn finish(edit db: State, edit tx: Tx, warning: Warning, told_serial: Int) {
  // A crossing that got stricter after the email was written gets another.
  spec is_behind = (old db).unsent.row(warning.number) is some(latest) and latest > told_serial
  claim (jobs.Queue.add called) == is_behind
  claim (db.unsent.row(warning.number) is not none) == is_behind
  claim db.unsent.differs_only_at(old db.unsent, warning.number)

  if db.unsent.get(warning.number) is some(latest) and latest > told_serial {
    holder_id = db.permits.get(warning.number)?.owner else panic("no permit is ever removed")
    Warnings {}.add(edit tx, holder_id, warning)
  } else {
    db.unsent.remove(warning.number)
  }
}

// Runs until the server stops. With no mail settings the warnings wait, and account_mail logs why.
pub fn send_queued() {
  (mailer, site_url) = account_mail.read_settings() catch _ { return }

  // A hauler's mails go one at a time, so that the last one written is the last one sent. Even a
  // refusal may pass, so the tries only stop when there's nothing left to warn of.
  options = jobs.Options {
    max_concurrent_per_owner: 1,
    give_up: :not_ever,
    // An email that isn't valid is still given up. Its permit's next warning revives that job, so
    // it has to be kept for as long as a permit can last.
    keep_given_up_for: 367 * 24h,
  }

  Warnings {}.run(database, :one_peer, job => send(mailer, site_url, job.value), finish, options)
}

// Returns the serial of the last change that the email took into account. If this fails, it's
// called again later.
fn send(mailer: Mailer, site_url: Href, warning: Warning) -> Int {
  Warning { address, number } = warning
  date = calendar.today(Clock.now(), backend.server_zone())

  // The serial is read first, so the letter is at least that new.
  serial = database.state().last_serial
  Letter { subject, text } = letter_for(database.state(), number, date) else return serial
  to = smtp.Address.parse_international(address) else fail jobs.give_up(error.other("bad address"))
  link: Href = "{site_url}/permits/{number}"
  message = smtp.Mail {
    sender: smtp.Mailbox { name: "Bridge Permits", address: mailer.sender },
    to: [smtp.Mailbox { name: "", address: to }],
    subject,
    text: "{subject}.\n\n{text}\n\nCheck your current terms before you travel:\n{link}\n",
  }

  // It has no key, since a mailbox might then hide a later try that says something else.
  jobs.require_sent(mail.try_send_smtp(mailer.relay, "", message))
  serial
}

data Letter { subject: Text, text: Text }

// Returns none if the permit has ended, or no longer has anything to warn of.
fn letter_for(db: State, number: Str, today: Date) -> Letter? {
  claim db.saved_permit(number) is some(saved) and match terms.spec_status(db, saved, today) {
    :suspended => result?.subject == some("Permit {number} is suspended")
    :tightened | :upcoming_tightened =>
      result?.subject == some("Permit {number} has stricter terms")
    else => result is none
  }

  stored = db.permits.get(number) else panic("no permit is ever removed")
  permit = stored.read(private_rows.read_as(stored.owner)) else panic("its owner can read it")
  crossings = terms.crossings(db, permit)
  subject: Text = match terms.status(permit, crossings, today) {
    :suspended => "Permit {number} is suspended"
    :tightened | :upcoming_tightened => "Permit {number} has stricter terms"
    :valid | :upcoming | :expired | :surrendered => return none
  }

  tightened = crossings.filter(it => it.is_tightened())
  stricter = terms.in_travel_order(permit.trip, tightened).sorted_by(it => -Int(it.condition))
  paragraphs = stricter.map(
    it => terms.read_bridge(db, it.bridge_id, bridge => describe(permit.trip, it.bridge_id, bridge))
  )
  Letter { subject, text: paragraphs.join("\n\n") }
}

fn describe(trip: Trip, bridge_id: Str, bridge: Bridge) -> Text {
  (truck, latest) = (trip.truck, bridge.latest())
  var text = news_of(trip, bridge_id, bridge)
  text.add("\n\n{wording.instruction(condition_for(truck, latest.rating))}")
  if margins.overloads(truck, latest.rating).first() is some(worst) {
    text.add("\n{wording.axles(worst.run)}: {wording.explanation(worst)}")
  }

  text
}

// A later move along the route isn't why the crossing is stricter, so this passes over those.
fn news_of(trip: Trip, bridge_id: Str, bridge: Bridge) -> Text {
  name = "{bridge.name} ({bridge.latest().place.text()})"
  for i, revision in reverse bridge.revisions {
    match terms.cause_of(trip, bridge_id, bridge, i) {
      some(:new_limits) => return "The limits of {name} have changed: {revision.reason}"
      some(:joined) => return "{name} has joined the route: {revision.reason}"
      else => {}
    }
  }

  panic("a bridge that's on a route has joined it")
}
