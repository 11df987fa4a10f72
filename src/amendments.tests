import tasks
import test_tabs { css }
import server/scenarios { kill, start, wait }
import ./club { Club, Member, ask, first_admin, invited, march, revealed, terms_of, wait_until }
import ./huts
import ./main { play }
import ./people
import ./requests { Decision }
import ./codes

// A trip's first and last days of March, and its party, as that member sees them.
pub fn as_seen_by(member: Member, id: Str) -> (Int, Int, Text) {
  trip = member.send(Server.trips.one(id))
  (trip.first_day.day, trip.last_day.day, trip.party.join(", "))
}

test "a waiting request changes at once, and only its leader changes it" with scenarios {
  play(() => {
    (club, ann, bo, cy) = (Club(), invited("Ann"), invited("Bo"), invited("Cy"))
    id = club.requested(ann, 6, 7, companion_ids: [bo.id])
    for other in [copy bo, copy club.warden] {
      expect ask(other, id, terms_of(7, 8)) fails e and e.message.contains("Only the trip's leader")
    }

    ask(ann, id, terms_of(7, 8, companion_ids: [cy.id]))
    expect as_seen_by(cy, id) == (7, 8, "Ann, Cy")
    expect as_seen_by(bo, id) fails e and e.kind is :not_found
    expect revealed(cy, id) fails e and e.kind is :forbidden

    [made] = cy.send(Server.amendments.of_trip(id)).history else panic("there was one change")
    expect (made.author, made.day) == ("Ann", march(1))
    expect made.difference == Difference {
      old_days: (march(6), march(7)),
      new_days: (march(7), march(8)),
      added: ["Cy"],
      dropped: ["Bo"],
    }
  })
}

test "a changed trip has to meet the rules for a new request" with scenarios {
  play(() => {
    (club, ann, bo, cy) = (Club(), invited("Ann"), invited("Bo"), invited("Cy"))
    (id, _) =
      (club.requested(ann, 6, 7, companion_ids: [bo.id, cy.id]), club.requested(ann, 30, 31))
    wait_until(march(2))
    far_off = Date { year: 2028, month: 3, day: 2 }
    for (wanted, reason) in [
      (terms_of(1, 7), "already passed"),
      (terms_of(7, 6), "can't end before it begins"),
      (terms_of(2, 23), "at most 21 days"),
      (Wanted { first_day: far_off, last_day: far_off, companion_ids: [] }, "at most 365 days"),
      (terms_of(29, 30), "already have a trip"),
      (terms_of(6, 7, companion_ids: ["nobody"]), "isn't a member"),
      (terms_of(6, 7, companion_ids: [ann.id]), "just once"),
      (terms_of(6, 7, companion_ids: [cy.id, bo.id]), "that the trip already has"),
    ] {
      expect ask(ann, id, wanted) fails e and e.message.contains(reason)
    }

    ask(ann, id, terms_of(2, 22))
    club.warden.send(Server.huts.set_closed(club.hut_id, true))
    expect ask(ann, id, terms_of(8, 23)) fails e and e.message.contains("closed to new trips")
  })
}

test "a request that has changed isn't decided from an old screen, even if it changed back"
    with scenarios {
  (decision, changes_back) = (each(Decision.all), each(true, false))
  play(() => {
    (club, ann, di) = (Club(), invited("Ann"), invited("Di"))
    id = club.requested(ann, 6, 7)
    from_old_screen = Server.requests.decide(id, club.seen(id), decision, "")
    ask(ann, id, terms_of(6, 7, companion_ids: [di.id]))
    if changes_back { ask(ann, id, terms_of(6, 7)) }
    expect club.warden.send(from_old_screen) fails e and e.message.contains("has changed")
    club.approve(id)
    expect revealed(ann, id) == :one("4071")
  })
}

test "an old form doesn't undo a change that was made since" with scenarios {
  play(() => {
    (club, ann) = (Club(), invited("Ann"))
    id = club.requested(ann, 6, 7)
    ask(ann, id, terms_of(8, 9))
    from_old_form = Server.amendments.change(id, Edit.of(terms_of(6, 7), terms_of(6, 8)))
    expect ann.send(from_old_form) fails e and e.message.contains("has changed since you saw it")
    expect as_seen_by(ann, id) == (8, 9, "Ann")
  })
}

// ## Leaving

test "only a companion leaves, and not once an approved trip has begun" with scenarios {
  play(() => {
    (club, ann, bo) = (Club(), invited("Ann"), invited("Bo"))
    (begun, waiting, canceled) = (
      club.approved(ann, 1, 2, companion_ids: [bo.id]),
      club.with_hut("Weka Hut").requested(ann, 1, 2, companion_ids: [bo.id]),
      club.approved(ann, 6, 7, companion_ids: [bo.id]),
    )
    ann.send(Server.trips.cancel(canceled))
    expect bo.send(Server.amendments.leave(begun)) fails e and e.message.contains("has begun")
    expect bo.send(Server.amendments.leave(canceled)) fails e and e.message.contains("is off")

    (leaving, seen) = (Server.amendments.leave(waiting), club.seen(waiting))
    for other in [copy ann, copy club.warden] {
      expect other.send(leaving) fails e and e.message == "Only a companion can leave a trip."
    }

    bo.send(leaving)
    expect as_seen_by(ann, waiting) == (1, 2, "Ann")
    expect bo.send(leaving) fails e and e.kind is :not_found
    expect club.warden.send(Server.requests.decide(waiting, seen, :approve, "")) fails e
      and e.message.contains("has changed")
  })
}

test "a leaver counts for what the party had revealed, and is listed as having left it"
    with scenarios, test_tabs {
  play(() => {
    (club, ann, bo, cy) = (Club(), invited("Ann"), invited("Bo"), invited("Cy"))
    id = club.approved(ann, 6, 7, companion_ids: [bo.id, cy.id])
    cy.send(Server.amendments.leave(id))
    expect club.standing().past_visitors == 0

    _ = revealed(ann, id)
    expect club.standing().past_visitors == 0
    bo.send(Server.amendments.leave(id))
    expect club.standing().past_visitors == 1
    expect as_seen_by(bo, id) fails e and e.kind is :not_found
    expect revealed(bo, id) fails e and e.kind is :not_found

    tab = club.warden.open_tab("/register/{club.hut_id}")
    expect tab.texts(css("tbody td")).chunks(3).map(cells => cells.join(" | ")) == [
      "Bo | Left the party | Mon 1 Mar 2027",
      "Ann | Has it for a trip | Sat 6 Mar 2027",
      "Wiremu | Saw it as a warden | Mon 1 Mar 2027",
    ]
  })
}

test "a leaver gets no later code, and loses the party's change" with scenarios {
  play(() => {
    (club, ann, bo) = (Club(), invited("Ann"), invited("Bo"))
    id = club.approved(ann, 6, 7, companion_ids: [bo.id])
    _ = revealed(bo, id)
    bo.send(Server.amendments.leave(id))
    expect club.standing().past_visitors == 1
    expect club.standing().parties.map(it => it.readiness) == [:not_looked]

    club.hand_out(id, "2958")
    _ = revealed(ann, id)
    wait_until(march(6))
    expect club.report(bo, 1, each(true, false)) fails e and e.kind is :not_found
    club.report(ann, 1, true)
    expect club.standing().past_visitors == 0
    wait_until(march(8))
    expect club.standing().past_visitors == 1
  })
}

test "those who remain count for what a leaver revealed, but can't say that it was set"
    with scenarios {
  play(() => {
    (club, ann, bo, cy) = (Club(), invited("Ann"), invited("Bo"), invited("Cy"))
    id = club.approved(ann, 2, 3, companion_ids: [bo.id, cy.id])
    club.hand_out(id, "2958")
    _ = revealed(bo, id)
    for leaver in [bo, cy] { leaver.send(Server.amendments.leave(id)) }
    expect club.standing().past_visitors == 2 and club.standing().change is not none

    if each(true, false) {
      ann.send(Server.trips.cancel(id))
      expect club.standing().past_visitors == 3
    } else {
      wait_until(march(2))
      expect club.report(ann, 1, true) fails e and e.message.contains("has seen the new code")
    }
  })
}

// ## Proposing

fn proposal_for(member: Member, id: Str) -> Difference? {
  member.send(Server.amendments.of_trip(id)).proposal
}

fn badge(club: Club) -> Int { club.warden.send(Server.requests.waiting_count()) }

test "an approved trip stands while its leader proposes, replaces and withdraws a change"
    with scenarios {
  play(() => {
    (club, ann, bo, cy) = (Club(), invited("Ann"), invited("Bo"), invited("Cy"))
    id = club.approved(ann, 6, 7, companion_ids: [bo.id])
    expect ask(bo, id, terms_of(8, 9)) fails e and e.kind is :forbidden
    ask(ann, id, terms_of(8, 9, companion_ids: [cy.id]))
    expect as_seen_by(bo, id) == (6, 7, "Ann, Bo") and revealed(bo, id) == :one("4071")
    expect proposal_for(bo, id)?.added == ["Cy"] and proposal_for(bo, id)?.dropped == ["Bo"]

    expect cy.send(Server.trips.mine()).is_empty()
    expect as_seen_by(cy, id) fails e and e.kind is :not_found
    expect proposal_for(cy, id) fails e and e.kind is :not_found
    expect revealed(cy, id) fails e and e.kind is :not_found
    expect cy.send(Server.amendments.leave(id)) fails e and e.kind is :not_found

    ask(ann, id, terms_of(6, 8, companion_ids: [bo.id]))
    expect proposal_for(bo, id)?.new_days == (march(6), march(8)) and badge(club) == 1

    withdrawing = Server.amendments.withdraw(id)
    expect each(copy bo, copy club.warden).send(withdrawing) fails e and e.kind is :forbidden
    ann.send(withdrawing)
    expect proposal_for(bo, id) is none and badge(club) == 0
    expect ann.send(withdrawing) fails e and e.message.contains("no longer waiting")
  })
}

test "a proposal lapses when its trip is over or canceled" with scenarios {
  play(() => {
    (club, ann) = (Club(), invited("Ann"))
    id = club.approved(ann, 1, 1)
    ask(ann, id, terms_of(1, 5))
    expect badge(club) == 1
    if each(true, false) { wait_until(march(2)) } else { ann.send(Server.trips.cancel(id)) }
    expect proposal_for(ann, id) is none and badge(club) == 0
    expect club.warden.send(Server.requests.waiting()).is_empty()
    expect ask(ann, id, terms_of(1, 6)) fails e and e.message.contains("over or is off")
  })
}

test "leaving takes someone off the proposal, and ends one that only dropped them" with scenarios {
  play(() => {
    (club, ann, bo, cy) = (Club(), invited("Ann"), invited("Bo"), invited("Cy"))
    id = club.approved(ann, 6, 7, companion_ids: [bo.id, cy.id])
    ask(ann, id, terms_of(8, 9, companion_ids: [bo.id, cy.id]))
    bo.send(Server.amendments.leave(id))
    expect club.warden.send(Server.requests.waiting()).map(it => it.trip.party) == [["Ann", "Cy"]]

    ask(ann, id, terms_of(6, 7))
    cy.send(Server.amendments.leave(id))
    expect proposal_for(ann, id) is none and badge(club) == 0
  })
}

test "a trip that has begun keeps its first day and its party, even someone who's disabled"
    with scenarios {
  play(() => {
    (club, ann, bo, cy) = (Club(), invited("Ann"), invited("Bo"), invited("Cy"))
    id = club.approved(ann, 1, 3, companion_ids: [bo.id])
    for member_id in [copy bo.id, copy cy.id] {
      club.warden.send(Server.people.set_disabled(member_id, true))
    }

    wait_until(march(2))
    for (wanted, reason) in [
      (terms_of(2, 3, companion_ids: [bo.id]), "its first day stays Mon 1 Mar 2027"),
      (terms_of(1, 1, companion_ids: [bo.id]), "end today at the earliest"),
      (terms_of(1, 22, companion_ids: [bo.id]), "at most 21 days"),
      (terms_of(1, 3), "nobody can come off its party"),
      (terms_of(1, 3, companion_ids: [bo.id, cy.id]), "isn't a member"),
    ] {
      expect ask(ann, id, wanted) fails e and e.message.contains(reason)
    }

    ask(ann, id, terms_of(1, each(2, 21), companion_ids: [bo.id]))
  })
}

// ## Deciding

test "a proposal is approved only as the warden saw it, and then lets in just whom it adds"
    with scenarios {
  play(() => {
    (club, ann, bo) = (Club(), invited("Ann"), invited("Bo"))
    (cy, di) = (invited("Cy"), invited("Di"))
    id = club.approved(ann, 6, 7, companion_ids: [bo.id])
    ask(ann, id, terms_of(6, 7, companion_ids: [bo.id, cy.id]))
    from_old_screen = Server.amendments.decide(id, club.seen(id), each(Decision.all), "")
    for member in [copy ann, bo] {
      expect member.send(from_old_screen) fails e and e.kind is :forbidden
    }

    ask(ann, id, terms_of(6, 7, companion_ids: [bo.id, di.id]))
    expect club.warden.send(from_old_screen) fails e and e.message.contains("has changed")
    expect club.approve(id) fails e and e.message == "That trip has already been approved."
    club.approve_change(id)
    expect revealed(di, id) == :one("4071") and badge(club) == 0
    expect revealed(cy, id) fails e and e.kind is :not_found
  })
}

test "declining leaves the trip as it was, and the party sees the reply" with scenarios {
  play(() => {
    (club, ann, bo) = (Club(), invited("Ann"), invited("Bo"))
    id = club.approved(ann, 6, 7, companion_ids: [bo.id])
    _ = revealed(ann, id)
    ask(ann, id, terms_of(8, 9))
    club.warden.send(Server.amendments.decide(id, club.seen(id), :decline, "It's full then."))
    expect as_seen_by(bo, id) == (6, 7, "Ann, Bo") and club.standing().past_visitors == 0
    expect proposal_for(bo, id) is none and badge(club) == 0
    history = bo.send(Server.amendments.of_trip(id)).history
    expect history.map(it => (it.kind, copy it.reply)) == [(:declined, "It's full then.")]
  })
}

type Obstacle = closed | disabled | clash | passed

test "the rules for asking are checked again on approval, and the proposal still waits"
    with scenarios {
  obstacle = each(Obstacle.all)
  play(() => {
    (club, ann, bo) = (Club(), invited("Ann"), invited("Bo"))
    id = club.approved(ann, 6, 7)
    ask(ann, id, terms_of(1, 2, companion_ids: [bo.id]))
    reason = match obstacle {
      :closed => {
        club.warden.send(Server.huts.set_closed(club.hut_id, true))
        "That hut is closed to new trips."
      }
      :disabled => {
        club.warden.send(Server.people.set_disabled(bo.id, true))
        "Someone in the party isn't a member of the club."
      }
      :clash => {
        _ = club.approved(ann, 2, 3)
        "Its leader already has a trip to that hut on those days."
      }
      :passed => {
        wait_until(march(2))
        "That day has already passed."
      }
    }

    expect club.approve_change(id) fails e and e.message == reason
    expect as_seen_by(ann, id) == (6, 7, "Ann") and badge(club) == 1
    club.warden.send(Server.amendments.decide(id, club.seen(id), :decline, ""))
  })
}

test "a closed hut's trip can lose days and people, but can't gain any" with scenarios {
  play(() => {
    (club, ann, bo, cy) = (Club(), invited("Ann"), invited("Bo"), invited("Cy"))
    id = club.approved(ann, 6, 8, companion_ids: [bo.id])
    club.warden.send(Server.huts.set_closed(club.hut_id, true))
    for wanted in [
      terms_of(7, 9, companion_ids: [bo.id]),
      terms_of(5, 6, companion_ids: [bo.id]),
      terms_of(6, 8, companion_ids: [bo.id, cy.id]),
      terms_of(6, 7, companion_ids: [cy.id]),
    ] {
      expect ask(ann, id, wanted) fails e and e.message == "That hut is closed to new trips."
    }

    // The second is compared with the trip, and not with the proposal that it replaces.
    ask(ann, id, terms_of(8, 8))
    ask(ann, id, terms_of(6, 7))
    club.approve_change(id)
    expect as_seen_by(ann, id) == (6, 7, "Ann")
  })
}

test "a closed hut is the first reason given, unless the days are within the trip's"
    with scenarios {
  play(() => {
    (club, ann) = (Club(), invited("Ann"))
    id = club.approved(ann, 6, 8)
    for (is_closed, reason) in [
      (false, "A trip can cover at most 21 days, counting both ends."),
      (true, "That hut is closed to new trips."),
    ] {
      club.warden.send(Server.huts.set_closed(club.hut_id, is_closed))
      expect ask(ann, id, terms_of(6, 28)) fails e and e.message == reason
      expect ask(ann, id, terms_of(8, 7)) fails e
        and e.message == "A trip can't end before it begins."
    }
  })
}

test "a closed hut's waiting request can shrink, but still isn't approved" with scenarios {
  play(() => {
    (club, ann) = (Club(), invited("Ann"))
    id = club.requested(ann, 6, 8)
    club.warden.send(Server.huts.set_closed(club.hut_id, true))
    ask(ann, id, terms_of(7, 8))
    expect as_seen_by(ann, id) == (7, 8, "Ann")
    expect ask(ann, id, terms_of(6, 8)) fails e and e.message.contains("closed to new trips")
    expect club.approve(id) fails e and e.message.contains("closed to new trips")
  })
}

test "a trip that has begun can't be moved by an earlier proposal, which lapses with it"
    with scenarios {
  play(() => {
    (club, ann) = (Club(), invited("Ann"))
    id = club.approved(ann, 2, 3)
    ask(ann, id, terms_of(9, 10))
    expect badge(club) == 1
    wait_until(march(2))
    expect club.approve_change(id) fails e and e.message.contains("The trip has begun")
    wait_until(march(4))
    expect club.approve_change(id) fails e and e.message.contains("no longer waiting")
    expect club.warden.send(Server.requests.waiting()).is_empty()
    expect ann.send(Server.trips.one(id)).stage is :finished and club.standing().past_visitors == 1
  })
}

test "a trip that has begun can stay longer, with someone else" with scenarios {
  play(() => {
    (club, ann, bo, cy) = (Club(), invited("Ann"), invited("Bo"), invited("Cy"))
    id = club.approved(ann, 1, 3, companion_ids: [bo.id])
    wait_until(march(2))
    expect bo.send(Server.amendments.leave(id)) fails e and e.message.contains("has begun")
    ask(ann, id, terms_of(1, 5, companion_ids: [bo.id, cy.id]))
    club.approve_change(id)
    wait_until(march(5))
    expect revealed(cy, id) == :one("4071") and club.standing().past_visitors == 0
    wait_until(march(6))
    expect revealed(cy, id) fails e and e.message.contains("That trip is over")
    expect club.standing().past_visitors == 3
    expect ask(ann, id, terms_of(1, 7, companion_ids: [bo.id, cy.id])) fails e
      and e.message.contains("over or is off")
  })
}

test "someone who leaves or is dropped still counts if they rejoin" with scenarios {
  play(() => {
    (club, ann, bo) = (Club(), invited("Ann"), invited("Bo"))
    id = club.approved(ann, 6, 7, companion_ids: [bo.id])
    _ = revealed(ann, id)
    if each(true, false) {
      bo.send(Server.amendments.leave(id))
    } else {
      ask(ann, id, terms_of(6, 7))
      club.approve_change(id)
    }

    expect revealed(bo, id) fails e and e.kind is :not_found
    expect club.standing().past_visitors == 1
    ask(ann, id, terms_of(6, 7, companion_ids: [bo.id]))
    club.approve_change(id)
    kill()
    start([])
    expect revealed(bo, id) == :one("4071") and club.standing().past_visitors == 1
    wait_until(march(8))
    expect club.standing().past_visitors == 2
  })
}

test "of two approvals, a leaving and a new proposal at once, nothing unseen is approved"
    with scenarios {
  first = each(0..4)
  play(() => {
    (club, ann, bo, cy) = (Club(), invited("Ann"), invited("Bo"), invited("Cy"))
    (id, moved) =
      (club.approved(ann, 6, 7, companion_ids: [bo.id]), terms_of(8, 9, companion_ids: [bo.id]))
    ask(ann, id, moved)
    approving = Server.amendments.decide(id, club.seen(id), :approve, "")
    with_cy = Edit.of(moved, terms_of(8, 9, companion_ids: [bo.id, cy.id]))
    all = [
      club.warden.new_call(approving),
      first_admin().new_call(approving),
      bo.new_call(Server.amendments.leave(id)),
      ann.new_call(Server.amendments.change(id, with_cy)),
    ]

    replies = tasks.map_index(4, i => all[(first + i) % 4].send())
    statuses = [0, 1, 2, 3].map(call => replies[(call + 4 - first) % 4].status())
    approvals = statuses[..2].count(status => status == 200)
    expect statuses.all(status => status < 500) and statuses[2] == 200 and approvals <= 1
    expect as_seen_by(ann, id) == if approvals == 1 { (8, 9, "Ann") } else { (6, 7, "Ann") }
    expect proposal_for(ann, id)?.added.has("Bo") != true
    expect revealed(cy, id) fails e and e.kind is :not_found
  })
}

// ## Lock changes

// Ann and Bo were handed 2958 for 6–7 March, and she has proposed 13–14 March.
fn moving_with_change() -> (Club, Member, Text) {
  (club, ann, bo) = (Club(), invited("Ann"), invited("Bo"))
  id = club.approved(ann, 6, 7, companion_ids: [bo.id])
  club.hand_out(id, "2958")
  _ = revealed(ann, id)
  ask(ann, id, terms_of(13, 14, companion_ids: [bo.id]))
  (club, ann, id)
}

test "a party keeps its change when its days move, and it goes by the new ones" with scenarios {
  play(() => {
    (club, ann, id) = moving_with_change()
    expect as_seen_by(ann, id) == (6, 7, "Ann, Bo")
    club.approve_change(id)
    expect as_seen_by(ann, id) == (13, 14, "Ann, Bo") and club.standing().past_visitors == 0
    expect ann.send(Server.codes.for_trip(id)) == some(:both("4071", "2958"))

    _ = club.approved(invited("Cy"), 8, 8)
    wait_until(march(9))
    expect club.standing().past_visitors == 1
    expect club.report(ann, 1, true) fails e and e.message.contains("hasn't begun")
    club.take_back(1)
    club.reopen(1)
    wait_until(march(13))
    club.report(ann, 1, true)
    expect club.standing().past_visitors == 0
    wait_until(march(15))
    expect club.standing().past_visitors == 2
  })
}

test "a change that was taken back moves too, even if it isn't the hut's newest" with scenarios {
  play(() => {
    (club, _, id) = moving_with_change()
    club.take_back(1)
    if each(true, false) { club.hand_out(id, "0613") }
    club.approve_change(id)
    wait_until(march(9))
    expect club.correct(1) fails e and e.message.contains("whose first day has come")
    wait_until(march(13))
    club.correct(1)
    expect club.standing().code_since == march(13)
  })
}

test "a party with a change can't move its first day to when another is out" with scenarios {
  (is_handed, is_taken_back) = each((true, false), (true, true), (false, false))
  play(() => {
    (club, ann) = (Club(), invited("Ann"))
    (_, id) = (club.approved(invited("Bo"), 1, 5), club.approved(ann, 8, 9))
    if is_handed { club.hand_out(id, "2958") }
    if is_taken_back { club.take_back(1) }
    ask(ann, id, terms_of(5, 6))
    if is_handed and not is_taken_back {
      expect club.approve_change(id) fails e
        and e.message.ends_with("Bo's party is out until Fri 5 Mar 2027.")
      expect as_seen_by(ann, id) == (8, 9, "Ann") and badge(club) == 1
      ask(ann, id, terms_of(6, 7))
    }

    club.approve_change(id)
  })
}

test "a party that's out doesn't stop a change that leaves the first day alone" with scenarios {
  play(() => {
    (club, ann) = (Club(), invited("Ann"))
    id = club.approved(ann, 4, 5)
    club.hand_out(id, "2958")
    _ = club.approved(invited("Bo"), 1, 5)
    ask(ann, id, terms_of(4, 6))
    club.approve_change(id)
  })
}

test "a party that's out can stay on into another's change, and reveal both codes" with scenarios {
  play(() => {
    (club, bo) = (Club(), invited("Bo"))
    id = club.approved(bo, 1, 5)
    expect revealed(bo, id) == :one("4071")
    club.hand_out(club.approved(invited("Ann"), 6, 6), "2958")
    ask(bo, id, terms_of(1, 7))
    club.approve_change(id)
    wait_until(march(7))
    expect revealed(bo, id) == :both("4071", "2958")
  })
}

// ## Through the page

test "a leader changes a waiting request, and mends a mistake" with scenarios, test_tabs {
  play(() => {
    (club, ann, bo, _) = (Club(), invited("Ann"), invited("Bo"), invited("Cy"))
    tab = ann.open_tab("/trips/{club.requested(ann, 6, 7, companion_ids: [bo.id])}")
    expect not tab.is_visible("Leave trip") and not tab.is_visible("Changes to this trip")
    tab.click("Change days or party")
    tab.type("Walking in", "2027-03-08")
    tab.press_in("Who's coming with you?", "backspace")
    tab.type("Who's coming with you?", "c")
    tab.click(css("[role=option]", text: "Cy"))
    tab.click("Save")
    expect tab.is_visible("A trip can't end before it begins.")
      and tab.attribute("Walking out", "aria-invalid") == "true"

    tab.type("Walking out", "2027-03-09")
    tab.set_network(:lost_reply(1))
    tab.click("Save")
    wait(10s)
    expect tab.is_visible("Mon 8 – Tue 9 Mar 2027 · Tararua Range") and not tab.is_visible("Save")
    expect tab.texts(css(".member")) == ["Ann", "Cy"]
    expect tab.texts(css(".history p, .history .differences li, .history small")) == [
      "Ann changed the request.",
      "Mon 8 – Tue 9 Mar 2027, in place of Sat 6 – Sun 7 Mar 2027",
      "Adding Cy",
      "Dropping Bo",
      "Mon 1 Mar 2027",
    ]
  })
}

test "a party sees its leader's proposal, which only the leader can withdraw"
    with scenarios, test_tabs {
  play(() => {
    (club, ann, bo) = (Club(), invited("Ann"), invited("Bo"))
    id = club.approved(ann, 6, 7, companion_ids: [bo.id])
    tab = ann.open_tab("/trips/{id}")
    tab.click("Change days or party")
    tab.type("Walking out", "2027-03-08")
    tab.click("Send proposal")
    expect tab.is_visible("Sat 6 – Sun 7 Mar 2027 · Tararua Range")

    bos = bo.open_tab("/trips/{id}")
    expect bos.texts(css(".proposal h2, .proposal li"))
      == ["Ann has proposed a change", "Sat 6 – Mon 8 Mar 2027, in place of Sat 6 – Sun 7 Mar 2027"]
    expect not bos.is_visible("Withdraw the proposal")
      and not bos.is_visible("Change days or party")

    tab.click("Change days or party")
    expect tab.value("Walking out") == "2027-03-08"
    tab.click("Cancel")
    tab.click("Withdraw the proposal")
    expect tab.count(css(".proposal")) == 0 and badge(club) == 0
  })
}

test "a companion leaves, and a form that the leader had open doesn't put them back"
    with scenarios, test_tabs {
  play(() => {
    (club, ann, bo) = (Club(), invited("Ann"), invited("Bo"))
    id = club.requested(ann, 6, 7, companion_ids: [bo.id])
    anns = ann.open_tab("/trips/{id}")
    anns.click("Change days or party")
    anns.type("Walking out", "2027-03-08")

    tab = bo.open_tab("/trips/{id}")
    tab.click("Leave trip")
    tab.click("Yes, leave it")
    expect tab.is_visible("You have no trips coming up.")

    wait(15s)
    anns.click("Save")
    expect as_seen_by(ann, id) == (6, 7, "Ann")
    anns.click("Save")
    expect as_seen_by(ann, id) == (6, 8, "Ann")
    expect anns.texts(css(".history p")) == ["Ann changed the request.", "Bo left the party."]
  })
}
