import test_tabs { css }
import server/scenarios
import ./club { Club, invited, march, revealed, wait_until }
import ./main { play }
import ./people
import ./trips
import ./changes

test "the warden sees each person who knows the code, and how" with scenarios, test_tabs {
  play(() => {
    (club, ann, bo, cy, di) = (Club(), invited("Ann"), invited("Bo"), invited("Cy"), invited("Di"))
    _ = club.approved(ann, 1, 1, companion_ids: [bo.id])
    _ = club.approved(invited("Ed"), 6, 7)
    _ = (revealed(ann, club.approved(ann, 6, 7)), revealed(di, club.approved(di, 8, 9)))
    wait_until(march(2))
    called_off = club.approved(cy, 6, 7)
    _ = revealed(cy, called_off)
    cy.send(Server.trips.cancel(called_off))
    club.warden.send(Server.people.set_disabled(bo.id, true))

    tab = club.warden.open_tab("/register/{club.hut_id}")
    expect tab.is_visible("3 past visitors know a working code.")
    expect tab.texts(css("tbody td")).chunks(3).map(cells => cells.join(" | ")) == [
      "Ann | Stayed there | Mon 1 Mar 2027",
      "Bo Left the club | Stayed there | Mon 1 Mar 2027",
      "Cy | Saw it, then canceled | Tue 2 Mar 2027",
      "Di | Has it for a trip | Mon 8 Mar 2027",
      "Wiremu | Saw it as a warden | Mon 1 Mar 2027",
    ]
  })
}

test "the history has every step, and the last report can be reopened" with scenarios, test_tabs {
  play(() => {
    (club, ann) = (Club(), invited("Ann"))
    id = club.approved(ann, 1, 2)
    club.hand_out(id, "2958")
    ann.send(Server.changes.report(club.hut_id, 1, false, "The dials were frozen."))
    club.hand_out(id, "0613")
    club.report(club.warden, 2, true)

    tab = club.warden.open_tab("/register/{club.hut_id}")
    tab.click("Reopen")
    tab.click("Reopen the change")
    expect tab.texts(css(".history p")) == [
      "Wiremu reopened the change.",
      "Wiremu confirmed that it was set.",
      "Wiremu handed a new code to Ann's party.",
      "Ann said that it wasn't set.",
      "Wiremu handed a new code to Ann's party.",
      "Wiremu added the hut.",
    ]
    expect tab.is_visible("The dials were frozen.") and not tab.is_visible("Reopen")
    expect revealed(ann, id) == :both("4071", "0613")
  })
}

test "the history keeps a hand-out, and has each passing on in its place"
    with scenarios, test_tabs {
  play(() => {
    (club, hana) = (Club(), invited("Hana", :warden))
    [anns, bos, cys] =
      ["Ann", "Bo", "Cy"].map(name => club.approved(invited(name), 13, 14)) else panic("three")
    club.record_own("0613", march(1))
    club.hand_out(anns, "2958")
    club.pass_on(bos)
    club.correct(0)
    wait_until(march(2))
    Club { ..club, warden: hana }.pass_on(cys)
    club.take_back(2)

    tab = club.warden.open_tab("/register/{club.hut_id}")
    expect tab.texts(css(".history p"))[..5] == [
      "Wiremu said that it wasn't set.",
      "Hana passed the change from Bo's party to Cy's party.",
      "Wiremu corrected the register to the 1st code, on the lock when Wiremu added the hut on Mon 1 Mar 2027.",
      "Wiremu passed the change from Ann's party to Bo's party.",
      "Wiremu handed a new code to Ann's party.",
    ]
    expect tab.texts(css(".history small"))[1..3] == ["Tue 2 Mar 2027", "Mon 1 Mar 2027"]
  })
}

test "a canceled trip's change can't be reopened until its first day" with scenarios, test_tabs {
  today = each(1, 9, 10)
  play(() => {
    (club, ann) = (Club(), invited("Ann"))
    id = club.approved(ann, 10, 11)
    club.hand_out(id, "2958")
    ann.send(Server.trips.cancel(id))
    wait_until(march(today))

    tab = club.warden.open_tab("/register/{club.hut_id}")
    if today < 10 {
      expect not tab.is_visible("Reopen")
      expect club.reopen(1) fails e
        and e.message
          == "That trip is canceled, so its change can't be reopened until Wed 10 Mar 2027."
    } else {
      tab.click("Reopen")
      tab.click("Reopen the change")
      expect tab.is_visible("Report for them")
      expect ann.open_tab("/trips/{id}").is_visible("Say how it went")
    }
  })
}
