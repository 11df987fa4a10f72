import tasks
import test_tabs { css }
import server/scenarios { becomes_true, wait }
import ./account { joined, signed_in }
import ./club { Club }
import ./main { play }
import ./model/trip { trip_of }
import ./people { invited }
import ./huts

test "a member can't decide on a trip, or see other people's" with scenarios {
  play(() => {
    (club, ann) = (Club(), joined("Ann"))
    id = club.requested(ann, 6, 7)
    expect ann.send(Server.requests.decide(id, Seen.of(0), :approve, "")) fails e
      and e.kind is :forbidden
    expect ann.send(Server.requests.waiting()) fails e and e.kind is :forbidden
    expect ann.send(Server.requests.all_trips()) fails e and e.kind is :forbidden
    expect ann.send(Server.requests.waiting_count()) == 0
  })
}

test "a request isn't approved once it's canceled, past, or for a closed hut" with scenarios {
  play(() => {
    (club, ann) = (Club(), joined("Ann"))
    (past, canceled, coming) =
      (club.requested(ann, 1, 1), club.requested(ann, 6, 7), club.requested(ann, 2, 2))
    ann.send(Server.trips.cancel(canceled))
    wait(3h)
    club.warden.send(Server.huts.set_closed(club.hut_id, true))
    expect club.warden.send(Server.requests.waiting()).map(it => it.trip.id) == [coming]
    expect club.approve(past) fails e and e.message == "That trip's days have passed."
    expect club.approve(canceled) fails e and e.message == "That trip has been canceled."
    expect club.approve(coming) fails e and e.message.contains("closed to new trips")
  })
}

test "of two wardens who decide at once, one is heard and the other is told" with scenarios {
  play(() => {
    (club, ann) = (Club(), joined("Ann"))
    (id, wardens) = (club.requested(ann, 6, 7), [club.warden, signed_in("admin")])
    replies = tasks.map_index(
      2,
      i => wardens[i].post_call(Server.requests.decide(id, Seen.of(0), Decision.all[i], "")),
    )
    winner = if ann.send(Server.trips.one(id)).stage is :upcoming { 0 } else { 1 }
    expect replies[winner].status() == 200 and replies[1 - winner].contains("has already been")
  })
}

test "the warden sees how full the hut would be, and the party sees the answer"
    with scenarios, test_tabs {
  play(() => {
    (club, ann, bo, (cy, cy_id)) = (Club(), joined("Ann"), joined("Bo"), invited("Cy"))
    _ = club.approved(bo, 5, 6, companion_ids: [cy_id])
    _ = club.approved(cy, 8, 9)
    _ = club.requested(bo, 7, 7)
    anns = ann.open_tab("/trips/{club.requested(ann, 6, 8)}")

    // Ann would meet two people on the 6th and one on the 8th. Bo's second trip isn't approved.
    tab = club.warden.open_tab("/requests")
    expect tab.texts(css(".tile .status"))
      == ["That makes 3 people for 6 bunks", "That makes 1 person for 6 bunks"]
    expect tab.texts(css("nav .badge")) == ["2"]
    tab.type("Reply about Ann's trip to Kea Hut", "Take firewood.")
    tab.click("Approve Ann's trip to Kea Hut")
    tab.click("Decline Bo's trip to Kea Hut")
    expect tab.is_visible("Nobody is waiting for an answer.")
      and not tab.screen().contains("firewood")
    expect tab.texts(css("td .badge")) == ["Approved", "Declined", "Approved", "Approved"]
    expect becomes_true(
      15s,
      () => anns.is_visible("Approved") and anns.is_visible("Take firewood."),
    )
  })
}

test "the warden is warned only when there'd be more people than bunks" with scenarios, test_tabs {
  play(() => {
    (club, ann) = (Club(), joined("Ann"))
    friends = ["Bo", "Cy", "Di", "Ed", "Flo", "Gus"].map(name => invited(name).1)
    _ = club.requested(ann, 6, 7, companion_ids: friends[..5])
    _ = club.requested(ann, 13, 14, companion_ids: friends)
    tab = club.warden.open_tab("/requests")
    expect tab.texts(css(".status.warning")) == ["That makes 7 people for 6 bunks"]
  })
}

test "someone who is in two parties takes one bunk" with scenarios, test_tabs {
  play(() => {
    (club, ann, (bo, bo_id)) = (Club(), joined("Ann"), invited("Bo"))
    _ = club.approved(bo, 6, 7)
    _ = club.requested(ann, 6, 7, companion_ids: [bo_id])
    tab = club.warden.open_tab("/requests")
    expect tab.texts(css(".tile .status")) == ["That makes 2 people for 6 bunks"]
  })
}

// There are few people and few days, so that trips often share them.
type Walker = ann | bo | cy | di | ed
type Day = Int where 1 <= it <= 6
data Stay { leader: Walker, friend: Walker, days: (Day, Day), is_approved: Bool }

fn Stay.trip(self) -> Trip {
  var party: List<Text> = [@leader.name]
  if @friend != @leader { party.push(@friend.name) }
  (first, last) = (min(@days.0, @days.1), max(@days.0, @days.1))
  trip_of(party, first, last, if @is_approved { :approved } else { :requested })
}

test "a party and the others add up to a head count on the busiest day" (
  wanted: Stay,
  standing: Stay,  // The same trip, as it is until then.
  stays: List<Stay>,
) {
  var at_hut = Map<Text, Trip>()
  for i, stay in stays { at_hut["{i}"] = stay.trip() }
  at_hut["own"] = Stay { ..standing, is_approved: true }.trip()
  var most = 0
  for day in min(wanted.days.0, wanted.days.1)..=max(wanted.days.0, wanted.days.1) {
    var heads = Set.of([wanted.leader, wanted.friend])
    for stay in stays {
      if stay.is_approved
          and min(stay.days.0, stay.days.1) <= day <= max(stay.days.0, stay.days.1) {
        heads.add_all(Set.of([stay.leader, stay.friend]))
      }
    }

    most = max(most, heads.size)
  }

  asked = wanted.trip()
  expect asked.party().size + most_others("own", asked, at_hut) == most
}
