import calls { Seen }
import server/scenarios { TestClient, wait }
import ./account { joined }
import ./club { Club, ask, revealed, terms_of }
import ./huts
import ./main { play }
import ./model/lock { march }
import ./people { invited }
import ./requests { Decision }

// A trip's first and last days of March, and its party, as that member sees them.
pub fn as_seen_by(member: TestClient, id: Str) -> (Int, Int, Text) {
  trip = member.send(Server.trips.one(id))
  (trip.first_day.day, trip.last_day.day, trip.party.join(", "))
}

test "a waiting request changes at once, and only its leader changes it" with scenarios {
  play(() => {
    (club, ann, (bo, bo_id), (cy, cy_id)) = (Club(), joined("Ann"), invited("Bo"), invited("Cy"))
    id = club.requested(ann, 6, 7, companion_ids: [bo_id])
    for other in [copy bo, copy club.warden] {
      expect ask(other, id, terms_of(7, 8)) fails e and e.message.contains("Only the trip's leader")
    }

    ask(ann, id, terms_of(7, 8, companion_ids: [cy_id]))
    expect as_seen_by(cy, id) == (7, 8, "Ann, Cy")
    expect as_seen_by(bo, id) fails e and e.kind is :not_found
    expect revealed(cy, id) fails e and e.kind is :forbidden

    [made] = cy.send(Server.amendments.of_trip(id)).history else panic("there was one change")
    expect (made.author, made.day) == ("Ann", march(1))
    expect made.difference == Difference {
      old_days: (march(6), march(7)),
      new_days: (march(7), march(8)),
      added: ["Cy"],
      dropped: ["Bo"],
    }
  })
}

test "a changed trip has to meet the rules for a new request" with scenarios {
  play(() => {
    (club, (ann, ann_id), (_, bo_id), (_, cy_id)) =
      (Club(), invited("Ann"), invited("Bo"), invited("Cy"))
    (id, _) =
      (club.requested(ann, 6, 7, companion_ids: [bo_id, cy_id]), club.requested(ann, 30, 31))
    wait(3h)
    far_off = Date { year: 2028, month: 3, day: 2 }
    for (wanted, reason) in [
      (terms_of(1, 7), "already passed"),
      (terms_of(7, 6), "can't end before it begins"),
      (terms_of(2, 23), "at most 21 days"),
      (Wanted { first_day: far_off, last_day: far_off, companion_ids: [] }, "at most 365 days"),
      (terms_of(29, 30), "already have a trip"),
      (terms_of(6, 7, companion_ids: ["nobody"]), "isn't a member"),
      (terms_of(6, 7, companion_ids: [ann_id]), "just once"),
      (terms_of(6, 7, companion_ids: [cy_id, bo_id]), "that the trip already has"),
    ] {
      expect ask(ann, id, wanted) fails e and e.message.contains(reason)
    }

    ask(ann, id, terms_of(2, 22))
    club.warden.send(Server.huts.set_closed(club.hut_id, true))
    expect ask(ann, id, terms_of(8, 9)) fails e and e.message.contains("closed to new trips")
  })
}

test "a request that has changed isn't decided from an old screen, even if it changed back"
    with scenarios {
  (decision, changes_back) = (each(Decision.all), each(true, false))
  play(() => {
    (club, ann, (_, di_id)) = (Club(), joined("Ann"), invited("Di"))
    id = club.requested(ann, 6, 7)
    from_old_screen = Server.requests.decide(id, club.seen(id), decision, "")
    ask(ann, id, terms_of(6, 7, companion_ids: [di_id]))
    if changes_back { ask(ann, id, terms_of(6, 7)) }
    expect club.warden.send(from_old_screen) fails e and e.message.contains("has changed")
    club.approve(id)
    expect revealed(ann, id) == :one("4071")
  })
}

test "an old form doesn't undo a change that was made since" with scenarios {
  play(() => {
    (club, ann) = (Club(), joined("Ann"))
    id = club.requested(ann, 6, 7)
    ask(ann, id, terms_of(8, 9))
    from_old_form = Server.amendments.change(id, Edit.of(terms_of(6, 7), terms_of(6, 8)))
    expect ann.send(from_old_form) fails e and e.message.contains("has changed since you saw it")
    expect as_seen_by(ann, id) == (8, 9, "Ann")
  })
}
