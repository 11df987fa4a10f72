import ../club { march }
import ./trip { Status, trip_of }

// Whether Ann counts on 20 March, for a code that may have been on the lock since the 10th.
fn is_counted(first: Int, last: Int, status: Status, has_seen: Bool = false) -> Bool {
  visit = Visit { trip: trip_of(["ann"], first, last, status), has_seen }
  in_past_parties([visit], march(10), march(20)).has("ann")
}

test "a visitor counts from the day after their trip, whether or not they revealed the code" {
  has_seen = each(true, false)
  expect is_counted(18, 19, :approved, has_seen: has_seen)
  expect not is_counted(18, 20, :approved, has_seen: has_seen)
  expect not is_counted(25, 26, :approved, has_seen: has_seen)
}

test "someone who left before a code went on counts only if they were shown it" {
  expect not is_counted(8, 9, :approved)
  expect is_counted(8, 9, :approved, has_seen: true)
  expect is_counted(8, 10, :approved)
}

test "canceling doesn't unlearn a code that was seen, or a visit that had begun" {
  expect is_counted(25, 26, :canceled(march(15)), has_seen: true)
  expect is_counted(15, 16, :canceled(march(15)))
  expect not is_counted(15, 16, :canceled(march(14)))
  expect not is_counted(8, 12, :canceled(march(9)))
}

test "a trip that was never approved doesn't count" {
  expect not is_counted(15, 16, each(:requested, :declined, :withdrawn))
}

test "each person counts once, however many trips they were on" {
  trips = [trip_of(["ann", "bo"], 11, 12, :approved), trip_of(["bo", "cy"], 13, 14, :approved)]
  visits = trips.map(trip => Visit { trip, has_seen: true })
  expect in_past_parties(visits, march(10), march(20)).size == 3
  expect in_past_parties([], march(10), march(20)).size == 0
}
