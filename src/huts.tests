import test_tabs { css }
import server/scenarios { anonymous }
import ./club { Club, hut_named, invited }
import ./main { play }

test "a new club has no huts, and only its members may ask" with scenarios, test_tabs {
  play(() => {
    expect invited("ann").open_tab("/huts").is_visible("The warden hasn't added any huts yet.")
    expect anonymous().send(Server.huts.list()) fails e and e.kind is :signed_out
  })
}

test "a warden adds a hut, corrects it and closes it" with scenarios, test_tabs {
  play(() => {
    tab = Club().warden.open_tab("/huts")
    tab.click("Add a hut")
    tab.type("Name", "Ōtaki Forks Hut")
    tab.type("Range or park", "Tararua Range")
    tab.type("Bunks", "1")
    tab.type("Combination on its padlock now", "40a1")
    tab.click("Add hut")
    expect tab.is_visible("Enter 3 to 6 digits.")
    tab.type("Combination on its padlock now", "4071")
    tab.click("Add hut")
    expect tab.texts(css(".tile h2")) == ["Kea Hut", "Ōtaki Forks Hut"]
    expect tab.is_visible("Tararua Range · 1 bunk")

    tab.click("Manage Ōtaki Forks Hut")
    tab.click("Edit details")
    tab.type("Bunks", "12")
    tab.click("Save")
    expect tab.is_visible("Tararua Range · 12 bunks")

    tab.click("Manage Ōtaki Forks Hut")
    tab.click("Close to new trips")
    expect tab.texts(css(".tile .badge")) == ["Closed to new trips"]
    tab.visit("/new-trip")
    expect tab.count(css("option", text: "Kea Hut")) == 1
    expect tab.count(css("option", text: "Ōtaki Forks Hut")) == 0
  })
}

test "no two huts share a name" with scenarios {
  play(() => {
    warden = Club().warden
    expect warden.send(Server.huts.add(hut_named(" kea hut"), "1111")) fails e
      and e.message == "The club already has a hut with that name."
    id = warden.send(Server.huts.add(hut_named("Weka Hut"), "1111"))
    renaming = Edit.of(hut_named("Weka Hut"), hut_named("Kea Hut"))
    expect warden.send(Server.huts.update(id, renaming)) fails e and e.kind is :invalid
  })
}

test "a member can't add, edit or close a hut" with scenarios {
  play(() => {
    (id, ann) = (Club().hut_id, invited("Ann"))
    renaming = Edit.of(hut_named("Kea Hut"), hut_named("Ann's Hut"))
    expect ann.send(Server.huts.add(hut_named("Ann's Hut"), "1111")) fails e
      and e.kind is :forbidden
    expect ann.send(Server.huts.update(id, renaming)) fails e and e.kind is :forbidden
    expect ann.send(Server.huts.set_closed(id, true)) fails e and e.kind is :forbidden
  })
}

test "an extra space doesn't make a hut's name a new one" with scenarios {
  play(() => {
    expect Club().with_hut("Kea  Hut") fails e
      and e.message == "The club already has a hut with that name."
  })
}

test "no blank or invisible character tells two huts apart, wherever it is" with scenarios {
  play(() => {
    club = Club()
    weka = club.with_hut("Weka Hut")
    for unseen in [" ", "\t", "\n", "\u{a0}", "\u{ad}", "\u{2009}", "\u{200b}", "\u{feff}"] {
      for at in [0, 3, 4, 7] {
        twin = hut_named("Kea Hut"[..at] + unseen + "Kea Hut"[at..])
        renaming = Edit.of(hut_named("Weka Hut"), twin)
        expect club.warden.send(Server.huts.add(twin, "1111")) fails e and e.field == "name"
        expect club.warden.send(Server.huts.update(weka.hut_id, renaming)) fails e
          and e.field == "name"
      }
    }

    for name in ["Kēa Hut", "Kea Hut 2", "Kea Hut 22", "Kea Hut 2 2"] { _ = club.with_hut(name) }
  })
}
