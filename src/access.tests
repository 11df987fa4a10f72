import calls { Edit, Seen }
import server/access_test { Customer }
import server/scenarios { TestClient, anonymous }
import server/two_worlds
import ./club {
  Club, Member, ask, first_admin, hut_named, invited, march, revealed, terms_of, wait_until,
}
import ./main { play }
import ./people
import ./amendments
import ./huts
import ./changes
import ./codes

// This fails if a user can see or change what's another's, or use what's only for staff. It finds
// each export by itself, so keep it when you replace the example. If the app is meant to share
// something, list that here.
test "each route keeps users apart" with scenarios {
  set_time_limit(5m)
  access_test.run(play, set_up_users, [
    :shared("/_calls/account/join"),
    :shared("/_calls/reset/*"),
    :shared("/_calls/huts/list"),
    :shared("/_calls/trips/companions"),
    :shared_input("POST /_calls/trips/request", "hut_id"),
    :shared_input("POST /_calls/trips/request", "companion_ids"),
  ])
}

// The test above lets a `:shared` route send anything. This one plays a scene twice, changing only
// a secret, and fails if any route then sends an outsider something different. Copy it for each
// thing that your app hides, such as a private title or a bid.
test "only a warden can tell what a member's email address is" with scenarios {
  set_time_limit(5m)
  two_worlds.run(play, worlds => {
    (admin, bo) = (first_admin(), invited("bo"))
    _ = worlds.secretly_either(
      owner: admin.client,
      outsiders: [bo.client, anonymous()],
      () => admin.post_call(Server.people.invite("Ann", "ann@example.com", :member)),
      () => admin.post_call(Server.people.invite("Ann", "amy@example.com", :member)),
    )
    club = Club()
    try_combinations([bo.client, anonymous()], club.hut_id, club.requested(bo, 6, 7))
  })
}

test "nothing gives a hut's code away to someone without an approved trip there" with scenarios {
  set_time_limit(5m)
  two_worlds.run(play, worlds => {
    (kea, ann, bo) = (Club(), invited("Ann"), invited("Bo"))
    warden = kea.warden
    _ = worlds.secretly_either(
      owner: warden.client,
      outsiders: [ann.client, bo.client, anonymous()],
      () => warden.post_call(Server.huts.add(hut_named("Weka Hut"), "2958")),
      () => warden.post_call(Server.huts.add(hut_named("Weka Hut"), "8316")),
    )

    // Ann is approved for another hut, and Bo has only asked for this one.
    anns = kea.approved(ann, 6, 7)
    _ = revealed(ann, anns)
    propose_and_withdraw(ann, anns)
    weka = Club { warden, hut_id: bo.send(Server.huts.list())[1].id }
    try_combinations([ann.client, bo.client, anonymous()], weka.hut_id, weka.requested(bo, 6, 7))
  })
}

test "nothing gives a hut's new code away to a past visitor" with scenarios {
  set_time_limit(5m)
  two_worlds.run(play, worlds => {
    (club, ann) = (Club(), invited("Ann"))
    (past, carrier) = (club.approved(ann, 1, 1), club.approved(club.warden, 6, 7))
    _ = revealed(ann, past)
    wait_until(march(2))
    _ = worlds.secretly_either(
      owner: club.warden.client,
      outsiders: [ann.client],
      () => club.warden.post_call(Server.changes.hand_out(carrier, "2958")),
      () => club.warden.post_call(Server.changes.hand_out(carrier, "8316")),
    )
    try_combinations([ann.client], club.hut_id, past)
  })
}

test "nothing gives a party a code that was retired, or was never set" with scenarios {
  set_time_limit(5m)
  was_set = each(true, false)
  two_worlds.run(play, worlds => {
    (club, ann) = (Club(), invited("Ann"))
    (coming, carrier) = (club.approved(ann, 6, 7), club.approved(club.warden, 1, 1))
    _ = worlds.secretly_either(
      owner: club.warden.client,
      outsiders: [ann.client],
      () => club.warden.post_call(Server.changes.hand_out(carrier, "2958")),
      () => club.warden.post_call(Server.changes.hand_out(carrier, "8316")),
    )
    _ = revealed(club.warden, carrier)
    club.report(club.warden, 1, was_set)
    if was_set { club.record_own("0613", march(1)) }

    _ = revealed(ann, coming)
    _ = ann.post_call(Server.changes.reopen(club.hut_id, 1))
    try_combinations([ann.client], club.hut_id, coming)
  })
}

test "nothing tells someone of a trip whose proposal names them, or that they've left"
    with scenarios {
  set_time_limit(5m)
  two_worlds.run(play, worlds => {
    (club, ann, bo, cy) = (Club(), invited("Ann"), invited("Bo"), invited("Cy"))
    id = club.approved(ann, 6, 7, companion_ids: [bo.id])
    _ = revealed(bo, id)
    bo.send(Server.amendments.leave(id))
    _ = worlds.secretly(owner: club.warden.client, outsiders: [bo.client, cy.client], () => {
      ask(ann, id, terms_of(8, 9))
      club.approve_change(id)
      ask(ann, id, terms_of(13, 14, companion_ids: [bo.id, cy.id]))
      club.warden.post_call(Server.changes.hand_out(id, "2958"))
    })

    try_combinations([bo.client, cy.client], club.hut_id, id)
  })
}

// The first test can't compare requests/waiting_count, which is 0 for every member.
test "no count or reminder tells a member of another's trips" with scenarios {
  set_time_limit(5m)
  two_worlds.run(play, worlds => {
    (club, ann, bo) = (Club(), invited("Ann"), invited("Bo"))
    bos = club.approved(bo, 6, 7)
    _ = revealed(bo, bos)
    _ = worlds.secretly(owner: club.warden.client, outsiders: [bo.client], () => {
      _ = club.requested(ann, 8, 9)
      ann.post_call(Server.codes.reveal_for_trip(club.approved(ann, 6, 7)))
    })

    club.record_own("0613", march(1))
    expect bo.send(Server.codes.out_of_date()).size == 1
    propose_and_withdraw(bo, bos)
    try_combinations([bo.client], club.hut_id, club.requested(bo, 8, 9))
  })
}

// two_worlds can't make up a combination, so the outsiders guess the secret one here. They also try
// to change the trip and to pass a change to it, which it has no arguments for.
fn try_combinations(outsiders: [TestClient], hut_id: Str, trip_id: Str) {
  for outsider in outsiders {
    _ = outsider.post_call(Server.huts.add(hut_named("My Hut"), "2958"))
    _ = outsider.post_call(Server.changes.hand_out(trip_id, "2958"))
    _ = outsider.post_call(Server.changes.pass_on(hut_id, 1, Seen.of(0), trip_id))
    _ = outsider.post_call(Server.changes.record_own(hut_id, "2958", march(1)))
    _ = outsider.post_call(
      Server.amendments.change(trip_id, Edit.of(terms_of(6, 7), terms_of(8, 9)))
    )
    _ = outsider.post_call(Server.amendments.decide(trip_id, Seen.of(1), :approve, ""))
    _ = outsider.post_call(Server.amendments.withdraw(trip_id))
  }
}

fn propose_and_withdraw(leader: Member, trip_id: Str) {
  ask(leader, trip_id, terms_of(10, 11))
  leader.send(Server.amendments.withdraw(trip_id))
}

const only_for_wardens: List<Text> = [
  "/_calls/people/*",
  "/_calls/amendments/decide",
  "/_calls/changes/hand_out",
  "/_calls/changes/pass_on",
  "/_calls/changes/record_own",
  "/_calls/changes/reopen",
  "/_calls/codes/for_warden",
  "/_calls/codes/reveal_for_warden",
  "/_calls/corrections/*",
  "/_calls/huts/add",
  "/_calls/huts/update",
  "/_calls/huts/set_closed",
  "/_calls/records/*",
  "/_calls/register/*",
  "/_calls/requests/waiting",
  "/_calls/requests/decide",
  "/_calls/requests/all_trips",
]

// List what a lower role may use after `except`, so that a route that's added later is refused too.
const only_for_admins = """
  /_calls/people/* except /_calls/people/list /_calls/people/invite /_calls/people/withdraw
  /_calls/people/set_disabled /_calls/people/rename
  """

// This is called for each of two users, on one server. If the test can't make an export work, it
// prints a line to add here, and a release waits for that.
fn set_up_users(name: Str) -> Customer {
  (user, signed_out, admin) = (invited(name), invited("old-{name}"), first_admin())
  expect signed_out.client.post("/_calls/sign_out", "").status() == 204
  (clerk, leaver) = (invited("clerk-{name}", :warden), invited("left-{name}", :warden))
  hut_id = admin.send(Server.huts.add(hut_named("Hut {name.size}"), "4071"))
  club = Club { warden: admin, hut_id }
  _ = club.requested(user, 6, 7, companion_ids: [leaver.id])
  ask(user, club.requested(user, 13, 14), terms_of(13, 15))
  user.send(Server.amendments.leave(club.requested(admin, 20, 21, companion_ids: [user.id])))
  later = club.approved(user, 8, 9)
  propose_and_withdraw(user, later)
  club.hand_out(later, "0613")
  user.send(Server.changes.call_off(hut_id, 1, ""))
  _ = revealed(user, later)  // The change below puts this one out of date.
  carrier = club.approved(user, 1, 2)
  club.hand_out(carrier, "2958")
  _ = revealed(user, carrier)
  club.report(user, 2, true)
  Customer {
    people: [user.client],
    staff: [admin.client, clerk.client],  // They may see every user's data.
    staff_only: only_for_wardens,
    refused: [(signed_out.client, "/_calls/account/my_name"), (clerk.client, only_for_admins)],
    leavers: [(leaver.client, admin.new_call(Server.people.set_disabled(leaver.id, true)))],
  }
}
