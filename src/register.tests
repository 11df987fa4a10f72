import test_tabs { css }
import server/scenarios { wait }
import ./account { joined }
import ./club { Club, hut_named, revealed }
import ./main { play }
import ./model/lock { march }
import ./people { invited }

fn count_at(club: Club) -> Int {
  club.warden.send(Server.register.one(club.hut_id)).past_visitors
}

test "past visitors count until a change is confirmed, and again if it's reopened" with scenarios {
  play(() => {
    (club, ann, (_, bo_id), cy) = (Club(), joined("Ann"), invited("Bo"), joined("Cy"))
    _ = club.approved(ann, 1, 1, companion_ids: [bo_id])
    carrier = club.approved(cy, 2, 2)
    expect count_at(club) == 0
    wait(3h)
    expect count_at(club) == 2

    club.hand_out(carrier, "2958")
    _ = revealed(cy, carrier)
    expect count_at(club) == 2
    wait(24h)
    expect count_at(club) == 3

    // Cy set the new code, and so still counts.
    was_set = each(true, false)
    club.report(cy, 1, was_set)
    expect count_at(club) == if was_set { 1 } else { 3 }
    club.warden.send(Server.changes.reopen(club.hut_id, 1))
    expect count_at(club) == 3
  })
}

test "a party that saw both codes and then canceled still counts after the change" with scenarios {
  play(() => {
    (club, ann, (bo, bo_id), cy) = (Club(), joined("Ann"), invited("Bo"), joined("Cy"))
    (saw_both, saw_old) =
      (club.approved(ann, 6, 7, companion_ids: [bo_id]), club.approved(cy, 6, 7))
    _ = revealed(cy, saw_old)
    club.hand_out(club.approved(club.warden, 1, 1), "2958")
    _ = revealed(bo, saw_both)
    for id in [saw_both, saw_old] { club.warden.send(Server.trips.cancel(id)) }
    expect count_at(club) == 3
    club.report(club.warden, 1, true)
    expect count_at(club) == 2
  })
}

test "a warden's own change leaves out only those who had gone by that day" with scenarios {
  play(() => {
    club = Club()
    _ = (club.approved(joined("Ann"), 1, 1), club.approved(joined("Bo"), 1, 2))
    wait(27h)
    (day, left) = each((1, 2), (2, 1), (3, 0))
    club.warden.send(Server.changes.record_own(club.hut_id, "2958", march(day)))
    expect count_at(club) == left
  })
}

test "the huts are ranked, each with what the warden should do next" with scenarios, test_tabs {
  play(() => {
    (kea, ann, (bo, bo_id), cy) = (Club(), joined("Ann"), invited("Bo"), joined("Cy"))
    (tui, weka, _) = (kea.with_hut("Tui Hut"), kea.with_hut("Weka Hut"), kea.with_hut("Ruru Hut"))
    _ = weka.approved(ann, 1, 1, companion_ids: [bo_id])
    _ = weka.approved(cy, 13, 14)
    tui.hand_out(tui.approved(cy, 1, 1), "2958")
    _ = revealed(bo, kea.approved(bo, 8, 9))
    kea.hand_out(kea.approved(ann, 6, 7), "2958")
    wait(3h)

    tab = kea.warden.open_tab("/register")
    expect tab.texts(css(".ranking h2")) == ["Weka Hut", "Tui Hut", "Kea Hut", "Ruru Hut"]
    expect tab.texts(css(".exposure strong")) == ["2", "1", "0", "0"]
    expect tab.attribute(css("li:nth-child(2) .bar"), "style")?.contains("50%") == true
    expect tab.texts(css(".next-step span")) == [
      "Next party: Sat 13 Mar 2027",
      "Report due from Cy",
      "Ann is changing it",
      "1 party has an old code",
      "No party to take a change",
    ]
    expect tab.texts(css(".stats dd")) == ["2", "1", "1"]
    expect ann.open_tab("/register").is_visible("You don't have permission to do that.")
  })
}
