// The helpers that scenes share. A scene begins at 10 pm on Monday 1 March 2027, in New Zealand.
import calls { Edit, ExportCall, Seen }
import test_tabs { BrowserTab }
import time { Date }
import server/scenarios {
  Call, Checkpoint, Reply, TestClient, anonymous, as_user, becomes_true, checkpoint, last_as_reply,
  wait,
}
import ./account
import ./amendments
import ./asking { Request, Wanted }
import ./changes
import ./codes { Codes }
import ./corrections
import ./huts
import ./model/calendar
import ./model/hut { Details }
import ./notices { News }
import ./people
import ./register { Standing }
import ./requests
import ./reset
import ./roles { Role }
import ./trips

// ## Days

pub fn march(day: Int) -> Date { Date.of(2027, 3, day) else panic("March has no such day") }

// Lets time pass until that day has come, unless it's today.
pub fn wait_until(day: Date) {
  days = day.day_number() - today().day_number()
  expect days >= 0
  if days > 0 { wait(time_until(day), jumps: 2 * days) }  // The reminders then miss no turn.
  expect today() == day
}

// This is until 1 am in a New Zealand summer, when it's still the day before in UTC.
pub fn time_until(day: Date) -> Duration { day.start_of_day() - 12h - server_time() }

fn today() -> Date { calendar.day_of(server_time()) }

fn server_time() -> Moment { Moment.epoch() + Duration.from_ms(checkpoint().at) }

// ## People

// Someone who's signed in, with their account's id.
pub data Member { client: TestClient, id: Text }

// The admin invites them, and they choose a password and sign in.
pub fn invited(name: Str, role: Role = :member) -> Member {
  (admin, since) = (signed_in("admin"), checkpoint())
  admin.send(Server.people.invite(name, address_of(name), role))
  anonymous().send(Server.reset.set_password(mailed_code(name, since), "a-password"))
  Member { client: signed_in(name), id: id_of(admin, name) }
}

// The settings in `play` add this one.
pub fn first_admin() -> Member {
  client = signed_in("admin")
  Member { client, id: id_of(client, "admin") }
}

// `Server.FILE.NAME(…)` makes the call that the page would. This sends it and returns the result,
// or fails as it would on the page.
pub fn Member.send<T: Owned>(self, call: ExportCall<T>) -> T { @client.send(call) }

// This returns the whole reply, whatever its status.
pub fn Member.post_call<T: Owned>(self, call: ExportCall<T>) -> Reply { @client.post_call(call) }

// This isn't sent yet, so that several can go at once.
pub fn Member.new_call<T: Owned>(self, call: ExportCall<T>) -> Call { @client.new_call(call) }

pub fn Member.open_tab(self, address: Str) -> BrowserTab { @client.open_tab(address) }

// The server takes each call that they then make as a repeat of the first.
pub fn Member.repeating(self) -> Member {
  Member { ..self, client: @client.with_header("idempotency-key", "the-same-call") }
}

pub fn signed_in(name: Str) -> TestClient {
  signing_in = Server.account.sign_in("{name}@example.com", "a-password")
  as_user(name).with_login(anonymous().post_call(signing_in))
}

pub fn id_of(staff: TestClient, name: Str) -> Text {
  everyone = staff.send(Server.people.list())
  copy (everyone.first_where(it => it.email == address_of(name)) else panic("not listed")).id
}

fn address_of(name: Str) -> Text { "{name.lower_ascii()}@example.com" }

pub fn sign_in_by_form(tab: BrowserTab, name: Str, password: Str) {
  tab.type("Email", "{name}@example.com")
  tab.type("Password", password)
  tab.click("Sign in")
}

// ## Mail

// Waits for any mail that's queued, so that it isn't taken for a later step's.
pub fn quiet_moment() -> Checkpoint {
  wait(10s)
  checkpoint()
}

pub fn news_for(name: Str, since: Checkpoint) -> List<News> {
  wait(10s)
  since.outgoing_calls("MAIL {name}@example.com").map(call => {
    text = last_as_reply([call]).body
    News.all.first_where(news => text.contains(news.advice)) else panic("it's some other mail")
  })
}

// Returns the code in the newest mail to them, which starts with a link that ends in it.
pub fn mailed_code(name: Str, since: Checkpoint) -> Text {
  to_them: Text = "MAIL {address_of(name)}"
  expect becomes_true(20s, () => not since.outgoing_calls(to_them).is_empty())
  line = copy last_as_reply(since.outgoing_calls(to_them)).body.lines()[0]
  Text(line.cut('#').1 else panic("the mail has no link"))
}

// ## The club

pub data Club { warden: Member, hut_id: Text }

// Wiremu is the warden, and Kea Hut opens with 4071.
pub fn Club.new() -> Club {
  warden = invited("Wiremu", :warden)
  hut_id = warden.send(Server.huts.add(hut_named("Kea Hut"), "4071"))
  Club { warden, hut_id }
}

// The same club, with a new hut in place of this one.
pub fn Club.with_hut(self, name: Str) -> Club {
  Club { ..self, hut_id: @warden.send(Server.huts.add(hut_named(name), "4071")) }
}

pub fn hut_named(name: Str) -> Details { Details { name, area: "Tararua Range", bunks: 6 } }

// Asks for a trip to the hut on those days of March, and returns its id.
pub fn Club.requested(
  self,
  leader: Member,
  first: Int,
  last: Int,
  companion_ids: List<Text> = [],
) -> Text {
  wanted = Request {
    hut_id: @hut_id,
    first_day: march(first),
    last_day: march(last),
    companion_ids,
  }

  leader.send(Server.trips.request(wanted))
}

// The trip as a warden's screen would have it now.
pub fn Club.seen(self, trip_id: Str) -> Seen<Int> {
  Seen.of(@warden.send(Server.trips.one(trip_id)).revision)
}

pub fn Club.approve(self, trip_id: Str) {
  @warden.send(Server.requests.decide(trip_id, @seen(trip_id), :approve, ""))
}

pub fn terms_of(first: Int, last: Int, companion_ids: List<Text> = []) -> Wanted {
  Wanted { first_day: march(first), last_day: march(last), companion_ids }
}

// Changes a trip's days and party from a form that has just been opened.
pub fn ask(leader: Member, trip_id: Str, wanted: Wanted) {
  was = leader.send(Server.amendments.of_trip(trip_id)).latest
  _ = leader.send(Server.amendments.change(trip_id, Edit.of(was, wanted)))
}

pub fn Club.approve_change(self, trip_id: Str) {
  @warden.send(Server.amendments.decide(trip_id, @seen(trip_id), :approve, ""))
}

pub fn Club.approved(
  self,
  leader: Member,
  first: Int,
  last: Int,
  companion_ids: List<Text> = [],
) -> Text {
  id = @requested(leader, first, last, companion_ids: companion_ids)
  @approve(id)
  id
}

pub fn revealed(member: Member, trip_id: Str) -> Codes {
  member.send(Server.codes.reveal_for_trip(trip_id))
  member.send(Server.codes.for_trip(trip_id)) else panic("they've just revealed them")
}

pub fn Club.hand_out(self, trip_id: Str, combination: Str) {
  @warden.send(Server.changes.hand_out(trip_id, combination))
}

// `number` is 1 for the hut's first change.
pub fn Club.report(self, member: Member, number: Int, was_set: Bool) {
  member.send(Server.changes.report(@hut_id, number, was_set, ""))
}

pub fn Club.take_back(self, number: Int) {
  @warden.send(Server.changes.call_off(@hut_id, number, ""))
}

pub fn Club.reopen(self, number: Int) { @warden.send(Server.changes.reopen(@hut_id, number)) }

// The warden says that they set this combination themselves on that day.
pub fn Club.record_own(self, combination: Str, day: Date) {
  @warden.send(Server.changes.record_own(@hut_id, combination, day))
}

// Passes the unconfirmed change on, from a screen that has just been drawn.
pub fn Club.pass_on(self, trip_id: Str) {
  change = @standing().change else panic("there's no change to pass on")
  @warden.send(
    Server.changes.pass_on(@hut_id, change.errand.number, Seen.of(change.revision), trip_id)
  )
}

pub fn Club.standing(self) -> Standing { @warden.send(Server.register.one(@hut_id)) }

// `number` is 0 for the code that the hut was added with.
pub fn Club.correct(self, number: Int) {
  replaced = Seen.of(@standing().code_number)
  @warden.send(Server.corrections.correct(@hut_id, replaced, number, "I tried it myself."))
}

// Ann was handed 2958 for 6–7 March, and it has been passed to Bo.
pub data Passed { club: Club, ann: Member, anns: Text, bo: Member, bos: Text }

// It's passed `on` that day of March. Bo's trip is for `bos_day` and the next.
pub fn Passed.new(on: Int = 1, bos_day: Int = 13, has_ann_looked: Bool = false) -> Passed {
  (club, ann, bo) = (Club(), invited("Ann"), invited("Bo"))
  (anns, bos) = (club.approved(ann, 6, 7), club.approved(bo, bos_day, bos_day + 1))
  club.hand_out(anns, "2958")
  if has_ann_looked { _ = revealed(ann, anns) }
  wait_until(march(on))
  club.pass_on(bos)
  Passed { club, ann, anns, bo, bos }
}
