import server/scenarios { anonymous, kill, start, wait }
import ./account { joined }
import ./club { Club, hut_named, revealed }
import ./main { play }
import ./people { invited }
import ./huts
import ./requests
import ./trips

test "each person in an approved party reveals their own hut's code" with scenarios {
  play(() => {
    (club, ann, (bo, bo_id)) = (Club(), joined("Ann"), invited("Bo"))
    _ = club.warden.send(Server.huts.add(hut_named("Weka Hut"), "9265"))
    id = club.approved(ann, 6, 7, companion_ids: [bo_id])
    expect revealed(ann, id) == :one("4071")
    expect bo.send(Server.codes.for_trip(id)) == some(:hidden)
    expect revealed(bo, id) == :one("4071")

    kill()
    start([])
    expect bo.send(Server.codes.for_trip(id)) == some(:one("4071"))
  })
}

test "there's no code for a trip that's waiting, declined or canceled" with scenarios {
  play(() => {
    (club, ann) = (Club(), joined("Ann"))
    (waiting, declined, canceled) =
      (club.requested(ann, 3, 4), club.requested(ann, 6, 7), club.approved(ann, 8, 9))
    _ = revealed(ann, canceled)
    club.warden.send(Server.requests.decide(declined, club.seen(declined), :decline, ""))
    club.warden.send(Server.trips.cancel(canceled))
    for id in [waiting, declined, canceled] {
      expect revealed(ann, id) fails e and e.kind is :forbidden
      expect ann.send(Server.codes.for_trip(id)) is none
    }
  })
}

test "the code goes at midnight on the trip's last day" with scenarios {
  play(() => {
    (club, ann) = (Club(), joined("Ann"))
    id = club.approved(ann, 1, 1)
    wait(115m)
    expect revealed(ann, id) == :one("4071")
    wait(10m)
    expect ann.send(Server.codes.for_trip(id)) is none
    expect revealed(ann, id) fails e and e.message.contains("That trip is over")
  })
}

test "nobody gets a code by way of someone else's trip, or the warden's screen" with scenarios {
  play(() => {
    (club, ann, bo) = (Club(), joined("Ann"), joined("Bo"))
    id = club.approved(ann, 6, 7)
    _ = revealed(ann, id)
    expect revealed(bo, id) fails e and e.kind is :not_found
    expect bo.send(Server.codes.for_trip(id)) fails e and e.kind is :not_found
    expect revealed(anonymous(), id) fails e and e.kind is :signed_out
    expect revealed(club.warden, id) fails e and e.kind is :not_found
    expect ann.send(Server.codes.reveal_for_warden(club.hut_id)) fails e and e.kind is :forbidden
    expect ann.send(Server.codes.for_warden(club.hut_id)) fails e and e.kind is :forbidden
  })
}

test "a warden who didn't choose the code has to go on record to see it" with scenarios {
  play(() => {
    (club, (hana, _)) = (Club(), invited("Hana", :warden))
    expect hana.send(Server.codes.for_warden(club.hut_id)) == :hidden
    hana.send(Server.codes.reveal_for_warden(club.hut_id))
    expect hana.send(Server.codes.for_warden(club.hut_id)) == :one("4071")
  })
}
