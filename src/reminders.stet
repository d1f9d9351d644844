// The email with which a director reminds a planner of the sheets that are waiting for them.
import calls
import error
import smtp
import server/backend { After, Staff, Tx }
import server/jobs
import server/mail
import ./account_mail
import ./district { District }
import ./labels { RouteLabel }
import ./mail_settings { Mailer }
import ./reviews
import ./state { database, State }

// Checking the mail settings needs a port, which a transaction can't use. So this returns `After`.
export mutation remind(_: Staff, planner_id: Text) -> After<Reminder, ()> {
  account_mail.check_can_send()
  After(Reminder { planner_id })
}

data Reminder { planner_id: Text }

// This also keeps two directors from sending the same reminder.
const least_gap = 1h

Reminder is backend.Change {
  fn save(self, director: Staff, edit db: State, edit tx: Tx) {
    edit district = db.managed_by(director)
    planner = district.people.get(@planner_id) else fail calls.not_found("There's no such planner.")
    if not planner.is_active {
      fail calls.invalid("{planner.name} no longer signs in. Give their routes to another planner.")
    }

    if waiting_routes(district, @planner_id).is_empty() {
      fail calls.invalid("Nothing is waiting for {planner.name} now.")
    }

    if district.reminded.get(@planner_id) is some(last) and tx.now < last + least_gap {
      fail calls.invalid("{planner.name} was reminded less than an hour ago.")
    }

    district.reminded.put(@planner_id, tx.now)
    Reminders {}.add(edit tx, @planner_id, @planner_id)
  }
}

fn waiting_routes(district: District, planner_id: Str) -> List<RouteLabel> {
  ids = district.routes_of(planner_id).filter(id => reviews.status_of(district, id) is :waiting(_))
  labels.routes(district, ids)
}

// Each job holds a planner's id.
data Reminders {}

Reminders is jobs.Queue { name = "reminders" }

// Sends reminders until the server stops. `account_mail` logs what's wrong with the settings.
pub fn send_queued() {
  (mailer, site_url) = account_mail.read_settings() catch _ { return }
  Reminders {}.run_calls(database, :one_peer, job => send(mailer, site_url, job.value))
}

// This is tried again if it fails, so it looks afresh at what's waiting.
pub fn send(mailer: Mailer, site_url: Href, planner_id: Str) {
  member = database.members().get(planner_id) else return
  db = database.state()
  routes = waiting_routes(db.seen_by_reminder(), planner_id)
  if member.disabled or routes.is_empty() { return }
  address = smtp.Address.parse_international(member.name)
    else fail jobs.give_up(error.other("a planner's address can't be mailed"))

  message = smtp.Mail {
    sender: smtp.Mailbox { name: "", address: mailer.sender },
    to: [smtp.Mailbox { name: "", address }],
    subject: "{routes.size.with_noun("route sheet is", "route sheets are")} waiting for you",
    text: reminder_text(site_url, routes),
  }

  jobs.require_sent(mail.try_send_smtp(mailer.relay, "", message))
}

// Mail isn't private, so this names no stops.
fn reminder_text(site_url: Href, routes: [RouteLabel]) -> Text {
  var text = "Please review these revised sheets, and mark each one ready when it's right.\n"
  for route in routes {
    link: Href = "{site_url}/routes/{route.id}"
    text.add("\nRoute {route.number}, {route.name}\n{link}\n")
  }

  text
}
