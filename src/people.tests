import test_tabs { css }
import server/scenarios { TestClient, anonymous, checkpoint }
import ./account { mailed_code, signed_in }
import ./club { Club, ask, terms_of }
import ./main { play }
import ./people
import ./reset
import ./roles { Role }
import ./trips
import ./amendments

// Returns someone whom the admin has invited, and their account's id.
pub fn invited(name: Str, role: Role = :member) -> (TestClient, Text) {
  (admin, since) = (signed_in("admin"), checkpoint())
  admin.send(Server.people.invite(name, "{name.lower_ascii()}@example.com", role))
  anonymous().send(Server.reset.set_password(mailed_code(name, since), "a-password"))
  (signed_in(name), id_of(admin, name))
}

fn id_of(staff: TestClient, name: Str) -> Text {
  everyone = staff.send(Server.people.list())
  copy (everyone.first_where(it => it.email == "{name.lower_ascii()}@example.com")
    else panic("not listed")).id
}

test "an admin invites someone as a warden, demotes them, and disables them"
    with scenarios, test_tabs {
  play(() => {
    (office, since) = (signed_in("admin").open_tab("/account"), checkpoint())
    office.click("People")
    office.click("Invite someone")
    office.type("Their name", "ann")
    office.type("Their email", "ann@example.com")
    office.type("Their role", "warden")
    office.click("Invite")
    anonymous().send(Server.reset.set_password(mailed_code("ann", since), "a-password"))

    ann = signed_in("ann")
    expect ann.send(Server.people.list()).size == 2
    office.click("Manage ann@example.com")
    office.click("Make member")
    expect ann.send(Server.people.list()) fails e and e.kind is :forbidden
    office.click("Manage ann@example.com")
    office.click("Disable")
    expect ann.send(Server.people.list()) fails e and e.kind is :signed_out
  })
}

test "a warden can't give a role, or change their equals or an admin" with scenarios {
  play(() => {
    ((ann, _), _) = (invited("ann", :warden), invited("bo", :warden))
    inviting = Server.people.invite("cy", "cy@example.com", :warden)
    expect ann.send(inviting) fails e and e.kind is :forbidden
    for person in ann.send(Server.people.list()) {
      expect ann.send(Server.people.set_disabled(person.id, true)) fails e and e.kind is :forbidden
    }
  })
}

test "an admin can disable another, even the first, but not themselves" with scenarios {
  play(() => {
    ((ann, ann_id), first) = (invited("ann", :admin), signed_in("admin"))
    ann.send(Server.people.set_disabled(id_of(ann, "admin"), true))
    expect first.send(Server.people.list()) fails e and e.kind is :signed_out
    expect ann.send(Server.people.set_disabled(ann_id, true)) fails e and e.kind is :forbidden
  })
}

test "the first admin gives themselves a name, which a member can't" with scenarios, test_tabs {
  play(() => {
    ((bo, bo_id), tab) = (invited("Bo"), signed_in("admin").open_tab("/people"))
    tab.click("Manage admin@example.com")
    tab.click("Rename")
    tab.type("Their name", "Hana")
    tab.click("Save")
    expect tab.texts(css("tbody td:first-child")) == ["Bo", "Hana"]
    expect bo.send(Server.people.rename(bo_id, Edit.of("Bo", "Hana"))) fails e
      and e.kind is :forbidden
  })
}

test "someone whose invitation is withdrawn is still named in their party" with scenarios {
  play(() => {
    club = Club()
    club.warden.send(Server.people.invite("Bo", "bo@example.com", :member))
    bo_id = id_of(club.warden, "Bo")
    id = club.approved(club.warden, 1, 1, companion_ids: [bo_id])
    club.warden.send(Server.people.withdraw(bo_id))
    expect club.warden.send(Server.trips.one(id)).party == ["Wiremu", "Bo"]
  })
}

test "someone whose invitation is withdrawn is still named in a proposal" with scenarios {
  play(() => {
    club = Club()
    club.warden.send(Server.people.invite("Bo", "bo@example.com", :member))
    (id, bo_id) = (club.approved(club.warden, 6, 7), id_of(club.warden, "Bo"))
    ask(club.warden, id, terms_of(6, 7, companion_ids: [bo_id]))
    club.warden.send(Server.people.withdraw(bo_id))
    expect club.warden.send(Server.amendments.of_trip(id)).proposal?.added == ["Bo"]
  })
}

test "someone whose invitation is withdrawn is still named in a trip's history" with scenarios {
  play(() => {
    club = Club()
    club.warden.send(Server.people.invite("Bo", "bo@example.com", :member))
    bo_id = id_of(club.warden, "Bo")
    id = club.requested(club.warden, 6, 7, companion_ids: [bo_id])
    ask(club.warden, id, terms_of(6, 7))
    club.warden.send(Server.people.withdraw(bo_id))
    expect club.warden.send(Server.amendments.of_trip(id)).history[0].difference.dropped == ["Bo"]
  })
}
