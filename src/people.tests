import test_tabs { css }
import server/scenarios { anonymous, checkpoint }
import ./club { Club, ask, first_admin, id_of, invited, mailed_code, signed_in, terms_of }
import ./main { play }
import ./people
import ./reset
import ./trips
import ./amendments

test "an admin invites someone as a warden, demotes them, and disables them"
    with scenarios, test_tabs {
  play(() => {
    (office, since) = (first_admin().open_tab("/account"), checkpoint())
    office.click("People")
    office.click("Invite someone")
    office.type("Their name", "ann")
    office.type("Their email", "ann@example.com")
    office.type("Their role", "warden")
    office.click("Invite")
    anonymous().send(Server.reset.set_password(mailed_code("ann", since), "a-password"))

    ann = signed_in("ann")
    expect ann.send(Server.people.list()).size == 2
    office.click("Manage ann@example.com")
    office.click("Make member")
    expect ann.send(Server.people.list()) fails e and e.kind is :forbidden
    office.click("Manage ann@example.com")
    office.click("Disable")
    expect ann.send(Server.people.list()) fails e and e.kind is :signed_out
  })
}

test "a warden can't give a role, or change their equals or an admin" with scenarios {
  play(() => {
    (ann, _) = (invited("ann", :warden), invited("bo", :warden))
    inviting = Server.people.invite("cy", "cy@example.com", :warden)
    expect ann.send(inviting) fails e and e.kind is :forbidden
    for person in ann.send(Server.people.list()) {
      expect ann.send(Server.people.set_disabled(person.id, true)) fails e and e.kind is :forbidden
    }
  })
}

test "an admin can disable another, even the first, but not themselves" with scenarios {
  play(() => {
    (ann, first) = (invited("ann", :admin), first_admin())
    ann.send(Server.people.set_disabled(first.id, true))
    expect first.send(Server.people.list()) fails e and e.kind is :signed_out
    expect ann.send(Server.people.set_disabled(ann.id, true)) fails e and e.kind is :forbidden
  })
}

test "the first admin gives themselves a name, which a member can't" with scenarios, test_tabs {
  play(() => {
    (bo, tab) = (invited("Bo"), first_admin().open_tab("/people"))
    tab.click("Manage admin@example.com")
    tab.click("Rename")
    tab.type("Their name", "Hana")
    tab.click("Save")
    expect tab.texts(css("tbody td:first-child")) == ["Bo", "Hana"]
    expect bo.send(Server.people.rename(bo.id, Edit.of("Bo", "Hana"))) fails e
      and e.kind is :forbidden
  })
}

test "someone whose invitation is withdrawn is still named in their party" with scenarios {
  play(() => {
    club = Club()
    club.warden.send(Server.people.invite("Bo", "bo@example.com", :member))
    bo_id = id_of(club.warden.client, "Bo")
    id = club.approved(club.warden, 1, 1, companion_ids: [bo_id])
    club.warden.send(Server.people.withdraw(bo_id))
    expect club.warden.send(Server.trips.one(id)).party == ["Wiremu", "Bo"]
  })
}

test "someone whose invitation is withdrawn is still named in a proposal" with scenarios {
  play(() => {
    club = Club()
    club.warden.send(Server.people.invite("Bo", "bo@example.com", :member))
    (id, bo_id) = (club.approved(club.warden, 6, 7), id_of(club.warden.client, "Bo"))
    ask(club.warden, id, terms_of(6, 7, companion_ids: [bo_id]))
    club.warden.send(Server.people.withdraw(bo_id))
    expect club.warden.send(Server.amendments.of_trip(id)).proposal?.added == ["Bo"]
  })
}

test "someone whose invitation is withdrawn is still named in a trip's history" with scenarios {
  play(() => {
    club = Club()
    club.warden.send(Server.people.invite("Bo", "bo@example.com", :member))
    bo_id = id_of(club.warden.client, "Bo")
    id = club.requested(club.warden, 6, 7, companion_ids: [bo_id])
    ask(club.warden, id, terms_of(6, 7))
    club.warden.send(Server.people.withdraw(bo_id))
    expect club.warden.send(Server.amendments.of_trip(id)).history[0].difference.dropped == ["Bo"]
  })
}
