import ../club { march }

// A trip to Kea Hut in March, whose leader is first in `party`.
pub fn trip_of(party: List<Text>, first: Int, last: Int, status: Status) -> Trip {
  plan = Plan {
    hut_id: "kea",
    leader_id: party[0],
    companion_ids: party[1..],
    first_day: march(first),
    last_day: march(last),
  }

  Trip { plan, status }
}

test "an approved trip is under way from its first day through its last" {
  trip = trip_of(["ann"], 6, 7, :approved)
  expect [5, 6, 7, 8].map(day => trip.stage(march(day)))
    == [:upcoming, :under_way, :under_way, :finished]
}

test "a request lapses after its last day" {
  trip = trip_of(["ann"], 6, 7, :requested)
  expect [7, 8].map(day => trip.stage(march(day))) == [:waiting, :lapsed]
}
