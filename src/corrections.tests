import tasks
import test_tabs { css }
import server/scenarios { kill, start, wait }
import ./club {
  Club, Member, Passed, ask, first_admin, invited, march, news_for, quiet_moment, revealed,
  terms_of, wait_until,
}
import ./main { play }
import ./changes
import ./codes
import ./trips
import ./records

// It's 3 March. Cy stayed on the 1st, and Ann wrongly said that she set 2958 on the 2nd. This also
// returns Bo and his trip on 6–7 March, which has been handed 1357.
fn misreported() -> (Club, Member, Text) {
  (club, ann, bo) = (Club(), invited("Ann"), invited("Bo"))
  _ = club.approved(invited("Cy"), 1, 1)
  (anns, bos) = (club.approved(ann, 2, 2), club.approved(bo, 6, 7))
  club.hand_out(anns, "2958")
  _ = revealed(ann, anns)
  wait_until(march(3))
  club.report(ann, 1, true)
  club.hand_out(bos, "1357")
  (club, bo, bos)
}

test "a correction brings back a code, its age and those who know it, and allows no reuse"
    with scenarios {
  play(() => {
    (club, bo, id) = misreported()
    club.take_back(2)
    expect club.standing().past_visitors == 1 and revealed(bo, id) == :one("2958")

    club.correct(0)
    kill()
    start([])
    expect club.standing().past_visitors == 2 and club.standing().code_since == march(1)
    expect bo.send(Server.codes.out_of_date()) == [id] and revealed(bo, id) == :one("4071")
    for used in ["4071", "2958", "1357"] {
      expect club.hand_out(id, used) fails e and e.message.contains("had that combination before")
      expect club.record_own(used, march(3)) fails e
        and e.message.contains("had that combination before")
    }
  })
}

test "an unconfirmed change outlasts a correction, and its report can be reopened" with scenarios {
  play(() => {
    (club, bo, id) = misreported()
    club.correct(0)
    expect revealed(bo, id) == :both("4071", "1357")
    wait_until(march(6))
    club.report(bo, 2, true)
    expect revealed(bo, id) == :one("1357")
    club.reopen(2)
    expect revealed(bo, id) == :both("4071", "1357")
    club.report(bo, 2, false)
    expect revealed(bo, id) == :one("4071")
  })
}

test "a correction brings back the dials, and waits for a change of another length" with scenarios {
  play(() => {
    (club, ann) = (Club(), invited("Ann"))
    club.record_own("83920", march(1))
    id = club.approved(ann, 6, 6)
    club.hand_out(id, "55104")
    expect club.correct(0) fails e and e.message.contains("differ in length")
    club.take_back(2)
    club.correct(0)
    expect revealed(ann, id) == :one("4071")
    expect club.hand_out(id, "29581") fails e and e.message.contains("has 4 dials")
    club.hand_out(id, "2958")
  })
}

test "from its first day, a warden with a reason can pick a code that ended as not set"
    with scenarios {
  play(() => {
    (club, ann) = (Club(), invited("Ann"))
    id = club.approved(ann, 2, 2)
    club.hand_out(id, "2958")
    club.take_back(1)
    expect club.correct(1) fails e and e.message.contains("whose first day has come")

    // Ann is out by now, which doesn't stop a correction.
    wait_until(march(2))
    expect ann.send(Server.corrections.correct(club.hut_id, Seen.of(0), 1, "I set it.")) fails e
      and e.kind is :forbidden
    club.correct(1)
    expect revealed(ann, id) == :one("2958")
    expect club.reopen(1) fails e
      and e.message == "The register has been corrected since that report."
    club.correct(0)
    expect revealed(ann, id) == :one("4071")
  })
}

expect Reason.of(each("", "   ", "\n\u{a0}")) is none

test "the confirmed code, an unconfirmed one and one that doesn't exist can't be picked"
    with scenarios {
  play(() => {
    (club, _, _) = misreported()
    for number in [1, 2, 3, -1] { expect club.correct(number) fails e and e.field == "number" }
  })
}

test "someone who stayed while the register was wrong counts, and not one who only saw the wrong code"
    with scenarios {
  play(() => {
    (club, ann) = (Club(), invited("Ann"))
    club.record_own("2958", march(1))
    _ = club.approved(invited("Bo"), 2, 2)
    called_off = club.approved(ann, 6, 7)
    _ = revealed(ann, called_off)
    ann.send(Server.trips.cancel(called_off))
    wait_until(march(3))

    club.correct(0)
    expect club.standing().past_visitors == 1
    expect club.warden.send(Server.records.knowers(club.hut_id)).map(it => it.name)
      == ["Bo", "Wiremu"]
  })
}

test "a correction that crosses with a party's yes doesn't retire the code that they set"
    with scenarios {
  play(() => {
    (club, bo, id) = misreported()
    wait_until(march(6))
    _ = revealed(bo, id)
    both = [
      bo.new_call(Server.changes.report(club.hut_id, 2, true, "")),
      club.warden.new_call(Server.corrections.correct(club.hut_id, Seen.of(1), 0, "Cy rang.")),
    ]

    first = each(0, 1)
    replies = tasks.map_index(2, i => both[(first + i) % 2].send())
    (reporting, correcting) = (replies[first], replies[1 - first])
    expect reporting.status() == 200
    expect correcting.status() == 200 or correcting.contains("has just been confirmed")
    expect revealed(bo, id) == :one("1357")
  })
}

test "of two wardens who correct at once, one is heard and the other is told" with scenarios {
  play(() => {
    (club, ann) = (Club(), invited("Ann"))
    for digits in ["2958", "0613"] { club.record_own(digits, march(1)) }

    wardens = [club.warden, first_admin()]
    replies = tasks.map_index(2, i => {
      wardens[i].post_call(Server.corrections.correct(club.hut_id, Seen.of(2), i, "Wrong hut."))
    })

    winner = replies.find_where(reply => reply.status() == 200) else panic("neither was heard")
    expect replies[1 - winner].contains("has just been confirmed")
    expect revealed(ann, club.approved(ann, 6, 7)) == :one(["4071", "2958"][winner])
  })
}

// ## Through the page

const first_code = "1st code, on the lock when Wiremu added the hut on Mon 1 Mar 2027"

test "the warden picks a code without its digits, and the history says which and why"
    with scenarios, test_tabs {
  play(() => {
    (club, bo, id) = misreported()
    club.take_back(2)
    _ = revealed(bo, id)
    tab = club.warden.open_tab("/register/{club.hut_id}")
    tab.click("Reveal the code")
    expect tab.is_visible("Reopen")
    tab.click("Correct the register")
    expect tab.texts(css("dialog fieldset label")) == ["The {first_code}"]
    tab.click("The {first_code}")
    tab.type("Reason", "   ")
    tab.click("Correct it")
    expect tab.is_visible("Give a reason, of up to 500 characters.")

    tab.type("Reason", "Ann rang to say that it never took.")
    tab.set_network(:lost_reply(1))
    tab.click("Correct it")
    wait(10s)
    expect tab.texts(css(".history p")) == [
      "Wiremu corrected the register to the {first_code}.",
      "Wiremu said that it wasn't set.",
      "Wiremu handed a new code to Bo's party.",
      "Ann confirmed that it was set.",
      "Wiremu handed a new code to Ann's party.",
      "Wiremu added the hut.",
    ]
    expect tab.texts(css(".history blockquote")) == ["Ann rang to say that it never took."]
    expect tab.texts(css(".history small"))[0] == "Wed 3 Mar 2027" and not tab.is_visible("Reopen")
    expect tab.is_visible("2 past visitors know a working code.")
    tab.click("Look again")
    expect tab.texts(css(".dials")) == ["4 0 7 1"]

    bos = bo.open_tab("/")
    bos.click("Look again")
    bos.click("Reveal the code")
    expect bos.texts(css(".dials")) == ["4 0 7 1"]
  })
}

test "the choices say when and by whom each code was to be set" with scenarios, test_tabs {
  play(() => {
    club = Club()
    tab = club.warden.open_tab("/register/{club.hut_id}")
    expect not tab.is_visible("Correct the register")

    id = club.approved(invited("Ann"), 1, 2)
    club.hand_out(id, "2958")
    club.report(club.warden, 1, false)
    for digits in ["0613", "1357"] { club.record_own(digits, march(1)) }

    club.hand_out(id, "8316")
    tab.reload()
    tab.click("Correct the register")
    tab.resize(390, 800)
    expect tab.texts(css("dialog fieldset label")) == [
      "The 3rd code, recorded by Wiremu as set in person on Mon 1 Mar 2027",
      "The 2nd code, to be set by Ann's party on Mon 1 – Tue 2 Mar 2027",
      "The {first_code}",
    ]
  })
}

test "a correction keeps its place among what's said of an open change" with scenarios, test_tabs {
  play(() => {
    (club, _, _) = misreported()
    club.correct(0)
    club.take_back(2)
    club.reopen(2)
    club.correct(1)
    club.correct(0)
    club.take_back(2)
    expect club.warden.open_tab("/register/{club.hut_id}").texts(css(".history p"))[..7] == [
      "Wiremu said that it wasn't set.",
      "Wiremu corrected the register to the {first_code}.",
      "Wiremu corrected the register to the 2nd code, to be set by Ann's party on Tue 2 Mar 2027.",
      "Wiremu reopened the change.",
      "Wiremu said that it wasn't set.",
      "Wiremu corrected the register to the {first_code}.",
      "Wiremu handed a new code to Bo's party.",
    ]
  })
}

test "a warden is stopped once if a code is confirmed while their dialog is open"
    with scenarios, test_tabs {
  play(() => {
    (club, bo, id) = misreported()
    wait_until(march(6))
    tab = club.warden.open_tab("/register/{club.hut_id}")
    tab.click("Correct the register")
    tab.click("The {first_code}")
    tab.type("Reason", "Cy rang.")
    _ = revealed(bo, id)
    club.report(bo, 2, true)
    wait(10s)

    tab.click("Correct it")
    expect revealed(bo, id) == :one("1357")
    wait(10s)
    tab.click("Correct it")
    expect revealed(bo, id) == :one("4071")
  })
}

test "a party's page doesn't repeat a report that a correction has contradicted"
    with scenarios, test_tabs {
  was_set = each(true, false)
  play(() => {
    (club, ann, bo) = (Club(), invited("Ann"), invited("Bo"))
    (anns, bos) = (club.approved(ann, 1, 2), club.approved(bo, 6, 7))
    club.hand_out(anns, "2958")
    club.report(club.warden, 1, was_set)
    club.hand_out(bos, "1357")
    club.take_back(2)
    club.correct(if was_set { 0 } else { 1 })
    expect ann.open_tab("/trips/{anns}").texts(css(".alert")) == [
      "A warden has corrected the register since your lock change. Leave the lock on the code that opens it.",
    ]
    expect bo.open_tab("/trips/{bos}").screen().contains("Your lock change is off.")
  })
}

// ## A change that was passed on

test "the register can be put right if the first party sets a change that was passed on"
    with scenarios, test_tabs {
  play(() => {
    (Passed { club, bo, bos, .. }, cy) =
      (Passed(on: 5, bos_day: 27, has_ann_looked: true), invited("Cy"))
    (_, cys) = (club.approved(invited("Di"), 7, 7), club.approved(cy, 13, 14))
    wait_until(march(8))
    bo.send(Server.trips.cancel(bos))
    expect revealed(cy, cys) == :one("4071")
    expect club.reopen(1) fails e and e.message.contains("until Sat 27 Mar 2027")

    choice = "2nd code, to be set by Ann's party on Sat 6 – Sun 7 Mar 2027, "
      + "or by Bo's party on Sat 27 – Sun 28 Mar 2027"
    (tab, since) = (club.warden.open_tab("/register/{club.hut_id}"), quiet_moment())
    tab.click("Correct the register")
    tab.click("The {choice}")
    tab.type("Reason", "Ann missed the mail.")
    tab.click("Correct it")
    expect news_for("cy", since) == [:look_again] and revealed(cy, cys) == :one("2958")
    expect tab.texts(css(".history p"))[0] == "Wiremu corrected the register to the {choice}."
    expect tab.is_visible("2 past visitors know a working code.")
    expect tab.is_visible("It has had the same code since Sat 6 Mar 2027.")
    expect club.warden.send(Server.records.knowers(club.hut_id))
        .filter(it => it.reason is :stayed)
        .map(it => it.name)
        .sorted()
      == ["Ann", "Di"]

    expect club.record_own("7310", march(5)) fails e
      and e.message == "The hut has a later code, from Sat 6 Mar 2027."
    club.record_own("7310", march(8))
    expect revealed(cy, cys) == :one("7310")
  })
}

test "a code that was passed on can be picked from its first party's day, as their trip now stands"
    with scenarios {
  first_day = each(6, 20)
  play(() => {
    Passed { club, ann, anns, bo, bos } = Passed(on: 5, bos_day: 27)
    club.take_back(1)
    if first_day == 20 {
      ask(ann, anns, terms_of(20, 21))
      club.approve_change(anns)
    }

    wait_until(march(first_day - 1))
    expect club.correct(1) fails e and e.message.contains("whose first day has come")
    wait_until(march(first_day))
    club.correct(1)
    ask(bo, bos, terms_of(29, 30))
    club.approve_change(bos)
    expect club.standing().code_since == march(first_day) and revealed(bo, bos) == :one("2958")
  })
}

test "a code that its last party set goes by their day, even if a correction brings it back"
    with scenarios, test_tabs {
  play(() => {
    Passed { club, bo, bos, .. } = Passed(on: 5, bos_day: 27)
    wait_until(march(8))
    expect club.report(club.warden, 1, true) fails e and e.message.contains("hasn't begun")
    wait_until(march(27))
    _ = revealed(bo, bos)
    club.report(bo, 1, true)
    expect club.standing().past_visitors == 0 and club.standing().code_since == march(27)

    club.correct(0)
    club.correct(1)
    expect club.standing().past_visitors == 0 and club.standing().code_since == march(27)
    expect club.warden.open_tab("/register/{club.hut_id}").texts(css(".history p"))[0]
      == "Wiremu corrected the register to the 2nd code, to be set by Bo's party on Sat 27 – Sun 28 Mar 2027."
  })
}

test "a passed code that's corrected to a second time still dates from its first party's day"
    with scenarios {
  play(() => {
    club = Passed(bos_day: 27).club
    club.take_back(1)
    wait_until(march(8))
    club.correct(1)
    club.record_own("7310", march(8))
    expect club.standing().past_visitors == 0 and club.standing().code_since == march(8)
    club.correct(1)
    expect club.standing().past_visitors == 1 and club.standing().code_since == march(6)
  })
}

test "a choice names each party once, and goes by the earliest, even one that has canceled"
    with scenarios, test_tabs {
  play(() => {
    (Passed { club, anns, bos, .. }, cy) = (Passed(), invited("Cy"))
    cys = club.approved(cy, 2, 2)
    for id in [copy cys, copy anns, bos, anns] { club.pass_on(id) }
    cy.send(Server.trips.cancel(cys))
    club.take_back(1)
    wait_until(march(2))

    tab = club.warden.open_tab("/register/{club.hut_id}")
    tab.click("Correct the register")
    expect tab.texts(css("dialog fieldset label")) == [
      "The 2nd code, to be set by Cy's party on Tue 2 Mar 2027, "
        + "or by Ann's party on Sat 6 – Sun 7 Mar 2027, "
        + "or by Bo's party on Sat 13 – Sun 14 Mar 2027",
    ]
    club.correct(1)
    expect club.standing().code_since == march(2)
  })
}
