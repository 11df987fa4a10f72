// Mail about trips. It says that there's something to look at, and never has a code in it.
import error
import json { Json }
import smtp
import time { Date }
import server/backend { Tx }
import server/jobs
import server/mail
import ../share/days
import ./looks
import ./mail_settings { Mailer }
import ./model/calendar
import ./model/trip { Terms, Trip }
import ./roles { Role }
import ./state { database, State }

pub table News | subject: Str                 | advice: Str {
  requested    | "a trip needs your answer"   | "Please approve or decline this trip, under Requests."
  approved     | "your trip is approved"      | "Reveal the code just before you leave, and write it down."
  declined     | "your trip was declined"     | "The trip's page has any reply from the warden."
  canceled     | "your trip is canceled"      | "It's off for the whole party."
  carrying     | "please change the lock"     | "The warden has a new code for your party to set."
  called_off   | "your lock change is off"    | "Don't set the new code that you were given."
  look_again   | "look at the code again"     | "The code that you saw may no longer open the hut."
  report_due   | "did you change the lock?"   | "Please say whether your party set the new code."
  proposed     | "a change needs your answer" | "Please approve or decline a change to this trip, under Requests."
  changed      | "your trip has changed"      | "A warden approved a change to its days or party."
  not_changed  | "a change was declined"      | "A warden declined a change to this trip. Its page has any reply."
  added        | "you're on a trip"           | "You've been added to this party, and can reveal the code."
  dropped      | "you're off a trip"          | "A warden approved a change that takes you off this party."
  left         | "someone has left your trip" | "A companion has left your party. The trip's page says who."
  passed_on    | "don't change the lock"      | "Your lock change has gone to another party. Don't set the new code on this trip."
}

// `old_dates` is for someone who's dropped, and so may not see the trip's days any more.
data Notice { member_id: Text, trip_id: Text, news: News, old_dates: Text? = none }

Notice is Json { is_saved = true }

data Notices {}

Notices is jobs.Queue {
  name = "notices"
  Value = Notice
}

// Nobody is told of what they've just done themselves.
pub fn tell(edit tx: Tx, member_id: Str, trip_id: Str, news: News, old_dates: Text? = none) {
  if member_id != tx.user_id {
    Notices {}.add(edit tx, member_id, Notice { member_id, trip_id, news, old_dates })
  }
}

pub fn tell_party(db: State, edit tx: Tx, trip_id: Str, news: News) {
  trip = db.trips.get(trip_id) else panic("a trip is never deleted")
  for member_id in trip.party() { tell(edit tx, member_id, trip_id, news) }
}

// `before` is the trip as it stood until its proposal was approved.
pub fn tell_of_change(edit tx: Tx, trip_id: Str, before: Trip, terms: Terms) {
  for member_id in [before.plan.leader_id] + terms.companion_ids {
    tell(edit tx, member_id, trip_id, if before.includes(member_id) { :changed } else { :added })
  }

  old_dates = days.span(before.plan.first_day, before.plan.last_day)
  for member_id in before.plan.terms().companions_not_in(terms) {
    tell(edit tx, member_id, trip_id, :dropped, old_dates: old_dates)
  }
}

pub fn tell_wardens(edit tx: Tx, trip_id: Str, news: News) {
  wardens = tx.members.list().items.filter(member => member.role >= Role.warden.rank())
  for warden in wardens { tell(edit tx, warden.id, trip_id, news) }
}

// A party that wrote the code down before it changed would otherwise find out at the door.
pub fn warn_out_of_date(db: State, edit tx: Tx, hut_id: Str) {
  for row in db.trips.all_with_key(it => it.hut, hut_id) {
    is_on = row.value().is_on(calendar.day_of(tx.now))
    if is_on and looks.readiness(db, row.key(), row.value()) is :out_of_date {
      tell_party(db, edit tx, row.key(), :look_again)
    }
  }
}

pub fn add_jobs(edit router: backend.Router) {
  router.background(() => send_all())
  router.background(() => jobs.every(database, "chase_reports", 48h, chase_reports))
}

fn chase_reports(edit db: State, edit tx: Tx) {
  for lock in db.locks.all().values() {
    code = lock.codes[lock.unconfirmed() else continue]
    (some(trip_id), some(trip)) = (code.carrier_id, db.carrier_of(code)) else continue
    is_back = not trip.is_on(calendar.day_of(tx.now))
    if is_back { tell_party(db, edit tx, trip_id, :report_due) }
  }
}

// This runs until the server stops. account_mail.stet logs what's wrong with the settings.
fn send_all() {
  (mailer, site_url) = (mail_settings.mailer(), mail_settings.site_url()) catch _ { return }
  options = jobs.Options { give_up: :after(mail_settings.longest_delay) }
  Notices {}.run_calls(
    database,
    :one_peer,
    job => send(mailer, site_url, job.value),
    options: options,
  )
}

// Mail can be held up for weeks, and then goes in any order. So a notice is only sent while it's
// true. `rank` is its reader's.
fn Notice.is_current(self, db: State, rank: Int, today: Date) -> Bool {
  trip = db.trips.get(@trip_id) else panic("a trip is never deleted")
  lock = db.lock_of(trip.plan.hut_id)
  handed = lock.last_handed_to(@trip_id)
  outcome = handed.map(it => it.1)
  is_warden = rank >= Role.warden.rank()
  match @news {
    :requested => trip.stage(today) is :waiting and is_warden
    :proposed => trip.open_proposal(today) is not none and is_warden
    :dropped => not trip.includes(@member_id)
    _ if not trip.includes(@member_id) => false
    :approved | :look_again | :changed | :not_changed | :added => trip.is_on(today)
    :declined | :canceled | :left => true
    :carrying => outcome == some(:unconfirmed) and trip.is_on(today)
    :called_off => handed is some((number, :not_set)) and not lock.is_contradicted(number)
    :passed_on => outcome == some(:passed_on)
    :report_due => outcome == some(:unconfirmed)
  }
}

// If this fails, it's called again later.
fn send(mailer: Mailer, site_url: Href, notice: Notice) {
  member = database.members().get(notice.member_id) else return
  today = calendar.day_of(Clock.now())
  if member.disabled or not notice.is_current(database.state(), member.role, today) { return }

  address = smtp.Address.parse_international(member.name)
    else fail jobs.give_up(error.other("a member's address can't be mailed"))
  plan = database.state().trips.get(notice.trip_id)?.plan else panic("a trip is never deleted")
  hut = database.state().huts.get(plan.hut_id)?.details else panic("a hut is never removed")
  dates = notice.old_dates else days.span(plan.first_day, plan.last_day)
  link: Href = if notice.news is :dropped {
    "{site_url}/"
  } else {
    "{site_url}/trips/{notice.trip_id}"
  }

  message = smtp.Mail {
    sender: smtp.Mailbox { name: "Hut Codes", address: mailer.sender },
    to: [smtp.Mailbox { name: "", address }],
    subject: "{hut.name}: {notice.news.subject}",
    text: "{hut.name}, {dates}\n\n{notice.news.advice}\n\n{link}\n",
  }

  with mail.Transport = mailer.relay { jobs.require_sent(mail.try_send("", message)) }
}
