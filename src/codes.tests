import test_tabs { BrowserTab, css }
import server/scenarios { anonymous, kill, start, wait }
import ./club { Club, Member, first_admin, hut_named, invited, march, revealed }
import ./main { play }
import ./huts
import ./requests
import ./trips

test "each person in an approved party reveals their own hut's code" with scenarios {
  play(() => {
    (club, ann, bo) = (Club(), invited("Ann"), invited("Bo"))
    _ = club.warden.send(Server.huts.add(hut_named("Weka Hut"), "9265"))
    id = club.approved(ann, 6, 7, companion_ids: [bo.id])
    expect revealed(ann, id) == :one("4071")
    expect bo.send(Server.codes.for_trip(id)) == some(:hidden)
    expect revealed(bo, id) == :one("4071")

    kill()
    start([])
    expect bo.send(Server.codes.for_trip(id)) == some(:one("4071"))
  })
}

test "there's no code for a trip that's waiting, declined or canceled" with scenarios {
  play(() => {
    (club, ann) = (Club(), invited("Ann"))
    (waiting, declined, canceled) =
      (club.requested(ann, 3, 4), club.requested(ann, 6, 7), club.approved(ann, 8, 9))
    _ = revealed(ann, canceled)
    club.warden.send(Server.requests.decide(declined, club.seen(declined), :decline, ""))
    club.warden.send(Server.trips.cancel(canceled))
    for id in [waiting, declined, canceled] {
      expect revealed(ann, id) fails e and e.kind is :forbidden
      expect ann.send(Server.codes.for_trip(id)) is none
    }
  })
}

test "the code goes at midnight on the trip's last day" with scenarios {
  play(() => {
    (club, ann) = (Club(), invited("Ann"))
    id = club.approved(ann, 1, 1)
    wait(115m)
    expect revealed(ann, id) == :one("4071")
    wait(10m)
    expect ann.send(Server.codes.for_trip(id)) is none
    expect revealed(ann, id) fails e and e.message.contains("That trip is over")
  })
}

test "nobody gets a code by way of someone else's trip, or the warden's screen" with scenarios {
  play(() => {
    (club, ann, bo) = (Club(), invited("Ann"), invited("Bo"))
    id = club.approved(ann, 6, 7)
    _ = revealed(ann, id)
    expect revealed(bo, id) fails e and e.kind is :not_found
    expect bo.send(Server.codes.for_trip(id)) fails e and e.kind is :not_found
    expect revealed(Member { client: anonymous(), id: "" }, id) fails e and e.kind is :signed_out
    expect revealed(club.warden, id) fails e and e.kind is :not_found
    expect ann.send(Server.codes.reveal_for_warden(club.hut_id)) fails e and e.kind is :forbidden
    expect ann.send(Server.codes.for_warden(club.hut_id)) fails e and e.kind is :forbidden
  })
}

test "a warden who didn't choose the code has to go on record to see it" with scenarios {
  play(() => {
    (club, hana) = (Club(), invited("Hana", :warden))
    expect hana.send(Server.codes.for_warden(club.hut_id)) == :hidden
    hana.send(Server.codes.reveal_for_warden(club.hut_id))
    expect hana.send(Server.codes.for_warden(club.hut_id)) == :one("4071")
  })
}

// ## What the cards show

// What an admin can do to a change that's unconfirmed.
type Sequel = nothing_yet | confirm | call_off | pass_on | reopen | replace | correct

fn follow(club: Club, sequel: Sequel) {
  if sequel is :nothing_yet { return }
  if sequel is :pass_on { return club.pass_on(club.approved(club.warden, 8, 9)) }
  club.report(club.warden, 1, sequel is :confirm)
  match sequel {
    :reopen => club.reopen(1)
    :replace => club.record_own("0613", march(1))
    :correct => club.correct(1)
    else => {}
  }
}

// The digits on a card, and whether it says to look again.
fn read_card(tab: BrowserTab) -> (List<Text>, Bool) {
  dials = tab.texts(css(".dials")).map(it => it.replace(" ", ""))
  (dials, tab.texts(css(".code-card"))[0].contains("Look again"))
}

fn card_for(codes: Codes) -> (List<Text>, Bool) {
  match codes {
    :hidden => (["••••"], false)
    :out_of_date => (["••••"], true)
    :one(digits) => ([digits], false)
    :both(old_digits, new_digits) => ([old_digits, new_digits], false)
  }
}

test "a card has the digits that the server gave, and says to look again just when it gave none"
    with scenarios, test_tabs {
  (sequel, is_warden) = (each(Sequel.all), each(true, false))
  play(() => {
    (club, ann) = (Club(), invited("Ann"))
    (by_admin, id) = (
      Club { ..club, warden: first_admin() },
      club.approved(ann, if sequel is :pass_on { 2 } else { 1 }, 3),
    )
    by_admin.hand_out(id, "2958")
    _ = revealed(ann, id)
    club.warden.send(Server.codes.reveal_for_warden(club.hut_id))
    tab = if is_warden {
      club.warden.open_tab("/register/{club.hut_id}")
    } else {
      ann.open_tab("/trips/{id}")
    }

    if is_warden { tab.click("Reveal the code") }
    follow(by_admin, sequel)
    wait(15s)
    codes = if is_warden {
      club.warden.send(Server.codes.for_warden(club.hut_id))
    } else {
      ann.send(Server.codes.for_trip(id)) else panic("her trip is on")
    }

    expect read_card(tab) == card_for(codes)
    expect tab.is_visible("Take both codes.") == (not is_warden and sequel is :pass_on)
  })
}
