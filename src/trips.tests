import test_tabs { css }
import server/scenarios { kill, start }
import ./club { Club, first_admin, invited, march, wait_until }
import ./main { play }
import ./people

test "a trip is seen by its party and the warden, and by nobody else" with scenarios {
  play(() => {
    (club, ann, bo, cy) = (Club(), invited("Ann"), invited("Bo"), invited("Cy"))
    id = club.requested(ann, 6, 7, companion_ids: [bo.id])
    expect bo.send(Server.trips.mine()).map(it => it.party) == [["Ann", "Bo"]]
    expect club.warden.send(Server.trips.one(id)).stage is :waiting
    expect cy.send(Server.trips.mine()).is_empty()
    expect cy.send(Server.trips.one(id)) fails e and e.kind is :not_found
  })
}

test "only the leader or a warden cancels a trip, and only once" with scenarios {
  play(() => {
    (club, ann, bo) = (Club(), invited("Ann"), invited("Bo"))
    canceling = Server.trips.cancel(club.requested(ann, 6, 7, companion_ids: [bo.id]))
    expect invited("Cy").send(canceling) fails e and e.kind is :not_found
    expect bo.send(canceling) fails e and e.message.contains("Only the trip's leader")
    each(copy ann, copy club.warden).send(canceling)
    expect bo.send(Server.trips.mine())[0].stage is :canceled
    expect ann.send(canceling) fails e and e.message.contains("nothing to cancel")
  })
}

test "a day has passed once it has in New Zealand, though it hasn't in UTC" with scenarios {
  play(() => {
    (club, ann) = (Club(), invited("Ann"))
    _ = club.requested(ann, 1, 1)
    wait_until(march(2))
    expect club.requested(ann, 1, 2) fails e and e.message == "That day has already passed."
    expect ann.send(Server.trips.mine())[0].stage is :lapsed
  })
}

test "a request that makes no sense is refused with a reason" with scenarios {
  play(() => {
    (club, ann, bo) = (Club(), invited("Ann"), invited("Bo"))
    expect club.requested(ann, 7, 6) fails e and e.message == "A trip can't end before it begins."
    expect club.requested(ann, 6, 7, companion_ids: [bo.id, each(copy ann.id, copy bo.id)]) fails e
      and e.message == "Name each person just once."

    first_admin().send(Server.people.set_disabled(bo.id, true))
    for id in [copy bo.id, "nobody"] {
      expect club.requested(ann, 6, 7, companion_ids: [id]) fails e
        and e.message.contains("isn't a member")
    }

    _ = club.requested(ann, 6, 7)
    expect club.requested(ann, 7, 9) fails e and e.message.contains("already have a trip")
    club.warden.send(Server.huts.set_closed(club.hut_id, true))
    expect club.requested(ann, 8, 9) fails e and e.message == "That hut is closed to new trips."
  })
}

test "a request covers at most 21 days, counting both ends" with scenarios {
  play(() => {
    club = Club()
    _ = club.requested(invited("Ann"), 2, 22)
    expect club.requested(invited("Bo"), 2, 23) fails e and e.field == "last_day"
  })
}

fn day_trip(club: Club, year: Int, month: Int, day: Int) -> Request {
  date = Date.of(year, month, day) else panic("there's no such day")
  Request { hut_id: club.hut_id, first_day: date, last_day: date }
}

test "a request begins at most 365 days from today in New Zealand" with scenarios {
  play(() => {
    (club, ann) = (Club(), invited("Ann"))
    _ = ann.send(Server.trips.request(day_trip(club, 2028, 2, 29)))
    for too_far in [day_trip(club, 2028, 3, 1), day_trip(club, 9999, 12, 31)] {
      expect ann.send(Server.trips.request(too_far)) fails e and e.field == "first_day"
    }

    wait_until(march(2))
    _ = ann.send(Server.trips.request(day_trip(club, 2028, 3, 1)))
  })
}

test "only a trip that you lead stops you asking for those days" with scenarios {
  play(() => {
    (club, ann, bo) = (Club(), invited("Ann"), invited("Bo"))
    id = club.requested(ann, 3, 4, companion_ids: [bo.id])
    if each(true, false) { club.approve(id) }
    _ = club.requested(bo, 4, 5)
    expect club.requested(ann, 4, 5) fails e and e.message.contains("already have a trip")
  })
}

test "a trip is asked for once, even if that's sent again after a crash" with scenarios {
  play(() => {
    (club, ann) = (Club(), invited("Ann"))
    same_call = ann.repeating()
    id = club.requested(same_call, 6, 7)
    kill()
    start([])
    expect club.requested(same_call, 6, 7) == id
    expect ann.send(Server.trips.mine()).size == 1
  })
}

// ## Through the page

test "a member asks for a trip with a friend, mends a mistake, and cancels"
    with scenarios, test_tabs {
  play(() => {
    (_, bo, tab) = (Club(), invited("Bo"), invited("Ann").open_tab("/"))
    tab.click("Find a hut")
    tab.click("Request a trip to Kea Hut")
    tab.type("Walking in", "2027-03-06")
    tab.type("Walking out", "2027-03-05")
    tab.type("Who's coming with you?", "b")
    tab.click(css("[role=option]", text: "Bo"))
    tab.click("Send request")
    expect tab.is_visible("A trip can't end before it begins.")

    tab.type("Walking out", "2027-03-07")
    tab.set_network(:lost_reply(1))
    tab.click("Send request")
    scenarios.wait(10s)
    expect tab.is_visible("Sat 6 – Sun 7 Mar 2027 · Tararua Range")
    expect tab.texts(css(".member")) == ["Ann", "Bo"] and tab.is_visible("Waiting for the warden")
    expect bo.send(Server.trips.mine()).map(it => it.may_cancel) == [false]

    tab.click("Cancel trip")
    tab.click("Yes, cancel it")
    expect tab.is_visible("Canceled") and not tab.is_visible("Cancel trip")
  })
}

test "a request that's over a limit is told the limit, at its field" with scenarios, test_tabs {
  (first, last, field, message) = each(
    (
      "2027-03-02",
      "2027-03-23",
      "Walking out",
      "A trip can cover at most 21 days, counting both ends.",
    ),
    ("2028-03-01", "2028-03-01", "Walking in", "A trip can begin at most 365 days from today."),
  )
  play(() => {
    tab = invited("Ann").open_tab("/new-trip?hut={Club().hut_id}")
    tab.type("Walking in", first)
    tab.type("Walking out", last)
    tab.click("Send request")
    expect tab.is_visible(message) and tab.attribute(field, "aria-invalid") == "true"
  })
}

test "the next trip is listed first, and so is the latest that's over" with scenarios, test_tabs {
  play(() => {
    (club, ann) = (Club(), invited("Ann"))
    ids = [20, 6, 13, 27].map(day => club.requested(ann, day, day))
    for id in ids[2..] { ann.send(Server.trips.cancel(id)) }
    tab = ann.open_tab("/")
    expect tab.texts(css(".tile hgroup p")) == ["Sat 6 Mar 2027", "Sat 20 Mar 2027"]
    expect tab.texts(css(".list small")) == ["Sat 27 Mar 2027", "Sat 13 Mar 2027"]
  })
}
