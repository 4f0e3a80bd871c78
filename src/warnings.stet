// Mail to the haulers whose permits a change of limits has made stricter. They may be on the road,
// with no page open.
import error
import json { Json }
import smtp
import time { Date }
import server/backend { Tx, User }
import server/jobs
import server/mail
import ../share/crossing { condition_for }
import ../share/limits { Rating }
import ../share/margins
import ../share/truck { Truck }
import ../share/wording
import ./account_mail
import ./bridges
import ./mail_settings { Mailer }
import ./permit_list
import ./roles { Role }
import ./state { Bridge, database, State }

data Warning { address: Text, number: Text, subject: Text, text: Text }

Warning is Json { is_saved = true }

data Warnings {}

Warnings is jobs.Queue {
  name = "warnings"
  Value = Warning
}

// The permit is open, and has to cross the bridge more strictly than under its previous limits.
pub spec fn is_due(db: State, number: Str, bridge_id: Text, previous: Rating, today: Date) -> Bool {
  db.saved_permit(number) is some(permit)
    and permit_list.will_cross(permit, bridge_id, today)
    and db.current_rating(bridge_id) is some(rating)
    and condition_for(permit.trip.truck, rating)
      .is_stricter_than(condition_for(permit.trip.truck, previous))
}

pub spec fn is_queued(number: Str) -> Bool {
  any enqueue(_, _, warning) returned _ { warning.number == number }
}

// Call this in the change that revises the bridge, so that a crash can't lose a warning.
pub fn queue_for(
  db: State,
  edit tx: Tx,
  engineer: User,
  bridge_id: Text,
  previous: Rating,
  today: Date,
) {
  claim if succeeds and engineer.role == Role.engineer.rank() {
    every number: Text {
      if is_due(db, number, bridge_id, previous, today) { is_queued(number) }
    }
  }

  // No other permit gets a warning, and none is addressed to anyone but the permit's holder.
  claim before enqueue(change, _, warning) {
    is_due(db, warning.number, bridge_id, previous, today)
      and db.permits.row(warning.number) is some(stored)
      and change.members.get(stored.owner)?.name == some(warning.address)
  }

  bridge = bridges.find(db, bridge_id)
  open = permit_list.open_over(db, engineer, bridge_id, today)
  for done, held in open {
    invariant every i in 0..done {
      if is_due(db, open[i].number, bridge_id, previous, today) { is_queued(open[i].number) }
    }

    truck = held.permit.trip.truck
    condition = condition_for(truck, bridge.latest().rating)
    if not condition.is_stricter_than(condition_for(truck, previous)) { continue }

    holder =
      tx.members.get(held.holder_id) else panic("an account that has been used is never removed")
    news = if condition == :barred { "is suspended" } else { "has stricter terms" }
    warning = Warning {
      address: holder.name,
      number: held.number,
      subject: "Permit {held.number} {news}",
      text: describe(truck, bridge),
    }

    enqueue(edit tx, held.holder_id, warning)
  }
}

// The claims above can read this function's arguments, but not those of the queue's own `add`.
fn enqueue(edit tx: Tx, holder_id: Str, warning: Warning) {
  claim jobs.Queue.add called

  Warnings {}.add(edit tx, holder_id, warning)
}

fn describe(truck: Truck, bridge: Bridge) -> Text {
  latest = bridge.latest()
  var text =
    "The limits of {bridge.label.name} on {bridge.label.road} have changed: {latest.reason}"
  text.add("\n\n{wording.instruction(condition_for(truck, latest.rating))}")
  if margins.overloads(truck, latest.rating).first() is some(worst) {
    text.add("\n{wording.axles(worst.run)}: {wording.explanation(worst)}")
  }

  text
}

// Runs until the server stops. With no mail settings the warnings wait, and account_mail logs why.
pub fn send_queued() {
  (mailer, site_url) = account_mail.read_settings() catch _ { return }
  Warnings {}.run_calls(database, :one_peer, job => send(mailer, site_url, job))
}

// If this fails, it's called again later.
fn send(mailer: Mailer, site_url: Href, job: jobs.Job<Warning>) {
  Warning { address, number, subject, text } = job.value
  to = smtp.Address.parse_international(address) else fail jobs.give_up(error.other("bad address"))
  link: Href = "{site_url}/permits/{number}"
  message = smtp.Mail {
    sender: smtp.Mailbox { name: "Bridge Permits", address: mailer.sender },
    to: [smtp.Mailbox { name: "", address: to }],
    subject,
    text: "{subject}.\n\n{text}\n\nCheck your current terms before you travel:\n{link}\n",
  }

  jobs.require_sent(mail.try_send_smtp(mailer.relay, job.idempotency_key, message))
}
