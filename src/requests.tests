import tasks
import test_tabs { css }
import server/scenarios { becomes_true, wait }
import ./club { Club, ask, first_admin, invited, march, revealed, terms_of, wait_until }
import ./main { play }
import ./model/trip { trip_of }
import ./huts

test "a member can't decide on a trip, or see other people's" with scenarios {
  play(() => {
    (club, ann) = (Club(), invited("Ann"))
    id = club.requested(ann, 6, 7)
    expect ann.send(Server.requests.decide(id, Seen.of(0), :approve, "")) fails e
      and e.kind is :forbidden
    expect ann.send(Server.requests.waiting()) fails e and e.kind is :forbidden
    expect ann.send(Server.requests.all_trips()) fails e and e.kind is :forbidden
    expect ann.send(Server.requests.waiting_count()) == 0
  })
}

test "a request isn't approved once it's canceled, past, or for a closed hut" with scenarios {
  play(() => {
    (club, ann) = (Club(), invited("Ann"))
    (past, canceled, coming) =
      (club.requested(ann, 1, 1), club.requested(ann, 6, 7), club.requested(ann, 2, 2))
    ann.send(Server.trips.cancel(canceled))
    wait_until(march(2))
    club.warden.send(Server.huts.set_closed(club.hut_id, true))
    expect club.warden.send(Server.requests.waiting()).map(it => it.trip.id) == [coming]
    expect club.approve(past) fails e and e.message == "That trip's days have passed."
    expect club.approve(canceled) fails e and e.message == "That trip has been canceled."
    expect club.approve(coming) fails e and e.message.contains("closed to new trips")
  })
}

test "of two wardens who decide at once, one is heard and the other is told" with scenarios {
  play(() => {
    (club, ann) = (Club(), invited("Ann"))
    (id, wardens) = (club.requested(ann, 6, 7), [club.warden, first_admin()])
    replies = tasks.map_index(
      2,
      i => wardens[i].post_call(Server.requests.decide(id, Seen.of(0), Decision.all[i], "")),
    )
    winner = if ann.send(Server.trips.one(id)).stage is :upcoming { 0 } else { 1 }
    expect replies[winner].status() == 200 and replies[1 - winner].contains("has already been")
  })
}

test "the warden sees how full the hut would be, and the party sees the answer"
    with scenarios, test_tabs {
  play(() => {
    (club, ann, bo, cy) = (Club(), invited("Ann"), invited("Bo"), invited("Cy"))
    _ = club.approved(bo, 5, 6, companion_ids: [cy.id])
    _ = club.approved(cy, 8, 9)
    _ = club.requested(bo, 7, 7)
    anns = ann.open_tab("/trips/{club.requested(ann, 6, 8)}")

    // Ann would meet two people on the 6th and one on the 8th. Bo's second trip isn't approved.
    tab = club.warden.open_tab("/requests")
    expect tab.texts(css(".tile .status"))
      == ["That makes 3 people for 6 bunks", "That makes 1 person for 6 bunks"]
    expect tab.texts(css("nav .badge")) == ["2"]
    tab.type("Reply about Ann's trip to Kea Hut", "Take firewood.")
    tab.click("Approve Ann's trip to Kea Hut")
    tab.click("Decline Bo's trip to Kea Hut")
    expect tab.is_visible("Nobody is waiting for an answer.")
      and not tab.screen().contains("firewood")
    expect tab.texts(css("td .badge")) == ["Approved", "Declined", "Approved", "Approved"]
    expect becomes_true(
      15s,
      () => anns.is_visible("Approved") and anns.is_visible("Take firewood."),
    )
  })
}

test "the warden is warned only when there'd be more people than bunks" with scenarios, test_tabs {
  play(() => {
    (club, ann) = (Club(), invited("Ann"))
    friends = ["Bo", "Cy", "Di", "Ed", "Flo", "Gus"].map(name => invited(name).id)
    _ = club.requested(ann, 6, 7, companion_ids: friends[..5])
    _ = club.requested(ann, 13, 14, companion_ids: friends)
    tab = club.warden.open_tab("/requests")
    expect tab.texts(css(".status.warning")) == ["That makes 7 people for 6 bunks"]
  })
}

test "someone who is in two parties takes one bunk" with scenarios, test_tabs {
  play(() => {
    (club, ann, bo) = (Club(), invited("Ann"), invited("Bo"))
    _ = club.approved(bo, 6, 7)
    _ = club.requested(ann, 6, 7, companion_ids: [bo.id])
    tab = club.warden.open_tab("/requests")
    expect tab.texts(css(".tile .status")) == ["That makes 2 people for 6 bunks"]
  })
}

test "the warden sees what a proposal would change, and how full the hut would then be"
    with scenarios, test_tabs {
  (button, outcome, party) = each(
    ("Approve", "Wiremu approved Ann's change.", "Ann, Cy"),
    ("Decline", "Wiremu declined Ann's change, so it wasn't made.", "Ann, Bo"),
  )
  play(() => {
    (club, ann, bo, cy) = (Club(), invited("Ann"), invited("Bo"), invited("Cy"))
    (id, _) = (club.approved(ann, 6, 7, companion_ids: [bo.id]), club.approved(invited("Di"), 8, 9))
    ask(ann, id, terms_of(7, 8, companion_ids: [cy.id]))

    // Ann and Cy would meet Di on the 8th. Bo would no longer be there on the 7th.
    tab = club.warden.open_tab("/requests")
    expect tab.texts(css("nav .badge")) == ["1"]
    expect tab.texts(css(".tile p, .tile li")) == [
      "Sun 7 – Mon 8 Mar 2027",
      "Ann, Cy",
      "Sun 7 – Mon 8 Mar 2027, in place of Sat 6 – Sun 7 Mar 2027",
      "Adding Cy",
      "Dropping Bo",
      "That makes 3 people for 6 bunks",
    ]
    tab.type("Reply about Ann's change of plan for Kea Hut", "Mind the river.")
    tab.click("{button} Ann's change of plan for Kea Hut")
    expect tab.is_visible("Nobody is waiting for an answer.") and tab.count(css("nav .badge")) == 0

    anns = ann.open_tab("/trips/{id}")
    expect anns.texts(css(".history p, .history blockquote")) == [outcome, "Mind the river."]
    expect anns.texts(css(".member")).join(", ") == party
  })
}

test "a warden's first press is refused if what's waiting changed while it was on their screen"
    with scenarios, test_tabs {
  (is_proposal, is_offline) = (each(true, false), each(true, false))
  play(() => {
    (club, ann, cy, di) = (Club(), invited("Ann"), invited("Cy"), invited("Di"))
    id = club.requested(ann, 6, 7)
    if is_proposal { club.approve(id) }
    ask(ann, id, terms_of(6, 7, companion_ids: [cy.id]))
    tab = club.warden.open_tab("/requests")
    if is_offline { tab.set_network(:offline) }
    ask(ann, id, terms_of(6, 7, companion_ids: [di.id]))
    wait(10s)

    tab.click(css(".tile button.primary"))
    tab.set_network(:ok)
    wait(20s)
    expect revealed(di, id) fails e and e.kind == if is_proposal { :not_found } else { :forbidden }
    expect tab.is_visible("Ann, Di") and tab.screen().contains("changed")
    tab.click(css(".tile button.primary"))
    expect revealed(di, id) == :one("4071")
  })
}

test "a proposal that can't be approved says why, and stays" with scenarios, test_tabs {
  play(() => {
    (club, ann) = (Club(), invited("Ann"))
    id = club.approved(ann, 2, 3)
    ask(ann, id, terms_of(9, 10))
    wait_until(march(2))
    tab = club.warden.open_tab("/requests")
    tab.click("Approve Ann's change of plan for Kea Hut")
    expect tab.screen().contains("The trip has begun, so its first day stays Tue 2 Mar 2027.")
    expect tab.is_visible("Change to an approved trip")
  })
}

// There are few people and few days, so that trips often share them.
type Walker = ann | bo | cy | di | ed
type Day = Int where 1 <= it <= 6
data Stay { leader: Walker, friend: Walker, days: (Day, Day), is_approved: Bool }

fn Stay.trip(self) -> Trip {
  var party: List<Text> = [@leader.name]
  if @friend != @leader { party.push(@friend.name) }
  (first, last) = (min(@days.0, @days.1), max(@days.0, @days.1))
  trip_of(party, first, last, if @is_approved { :approved } else { :requested })
}

test "a party and the others add up to a head count on the busiest day" (
  wanted: Stay,
  standing: Stay,  // The same trip, as it is until then.
  stays: List<Stay>,
) {
  var at_hut = Map<Text, Trip>()
  for i, stay in stays { at_hut["{i}"] = stay.trip() }
  at_hut["own"] = Stay { ..standing, is_approved: true }.trip()
  var most = 0
  for day in min(wanted.days.0, wanted.days.1)..=max(wanted.days.0, wanted.days.1) {
    var heads = Set.of([wanted.leader, wanted.friend])
    for stay in stays {
      if stay.is_approved
          and min(stay.days.0, stay.days.1) <= day <= max(stay.days.0, stay.days.1) {
        heads.add_all(Set.of([stay.leader, stay.friend]))
      }
    }

    most = max(most, heads.size)
  }

  asked = wanted.trip()
  expect asked.party().size + most_others("own", asked, at_hut) == most
}
