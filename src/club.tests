// The club that most scenes start from. A scene begins at 10 pm on Monday 1 March 2027, in New
// Zealand.
import calls { Edit, Seen }
import server/scenarios { TestClient }
import ./model/hut { Details }
import ./model/lock { march }
import ./trips { Request }
import ./people { invited }
import ./codes { Codes }
import ./amendments { Wanted }
import ./huts
import ./requests
import ./changes
import ./corrections
import ./register { Standing }

pub data Club { warden: TestClient, hut_id: Text }

// Wiremu is the warden, and Kea Hut opens with 4071.
pub fn Club.new() -> Club {
  (warden, _) = invited("Wiremu", :warden)
  hut_id = warden.send(Server.huts.add(hut_named("Kea Hut"), "4071"))
  Club { warden, hut_id }
}

// The same club, with a new hut in place of this one.
pub fn Club.with_hut(self, name: Str) -> Club {
  Club { ..self, hut_id: @warden.send(Server.huts.add(hut_named(name), "4071")) }
}

pub fn hut_named(name: Str) -> Details { Details { name, area: "Tararua Range", bunks: 6 } }

// Asks for a trip to the hut on those days of March, and returns its id.
pub fn Club.requested(
  self,
  leader: TestClient,
  first: Int,
  last: Int,
  companion_ids: List<Text> = [],
) -> Text {
  wanted = Request {
    hut_id: @hut_id,
    first_day: march(first),
    last_day: march(last),
    companion_ids,
  }

  leader.send(Server.trips.request(wanted))
}

// The trip as a warden's screen would have it now.
pub fn Club.seen(self, trip_id: Str) -> Seen<Int> {
  Seen.of(@warden.send(Server.trips.one(trip_id)).revision)
}

pub fn Club.approve(self, trip_id: Str) {
  @warden.send(Server.requests.decide(trip_id, @seen(trip_id), :approve, ""))
}

pub fn terms_of(first: Int, last: Int, companion_ids: List<Text> = []) -> Wanted {
  Wanted { first_day: march(first), last_day: march(last), companion_ids }
}

// Changes a trip's days and party from a form that has just been opened.
pub fn ask(leader: TestClient, trip_id: Str, wanted: Wanted) {
  was = leader.send(Server.amendments.of_trip(trip_id)).latest
  _ = leader.send(Server.amendments.change(trip_id, Edit.of(was, wanted)))
}

pub fn Club.approve_change(self, trip_id: Str) {
  @warden.send(Server.amendments.decide(trip_id, @seen(trip_id), :approve, ""))
}

pub fn Club.approved(
  self,
  leader: TestClient,
  first: Int,
  last: Int,
  companion_ids: List<Text> = [],
) -> Text {
  id = @requested(leader, first, last, companion_ids: companion_ids)
  @approve(id)
  id
}

pub fn revealed(member: TestClient, trip_id: Str) -> Codes {
  member.send(Server.codes.reveal_for_trip(trip_id))
  member.send(Server.codes.for_trip(trip_id)) else panic("they've just revealed them")
}

pub fn Club.hand_out(self, trip_id: Str, combination: Str) {
  @warden.send(Server.changes.hand_out(trip_id, combination))
}

// `number` is 1 for the hut's first change.
pub fn Club.report(self, member: TestClient, number: Int, was_set: Bool) {
  member.send(Server.changes.report(@hut_id, number, was_set, ""))
}

pub fn Club.take_back(self, number: Int) {
  @warden.send(Server.changes.call_off(@hut_id, number, ""))
}

// Passes the unconfirmed change on, from a screen that has just been drawn.
pub fn Club.pass_on(self, trip_id: Str) {
  change = @standing().change else panic("there's no change to pass on")
  @warden.send(
    Server.changes.pass_on(@hut_id, change.errand.number, Seen.of(change.revision), trip_id)
  )
}

pub fn Club.standing(self) -> Standing { @warden.send(Server.register.one(@hut_id)) }

// `number` is 0 for the code that the hut was added with.
pub fn Club.correct(self, number: Int) {
  replaced = Seen.of(@standing().code_number)
  @warden.send(Server.corrections.correct(@hut_id, replaced, number, "I tried it myself."))
}
