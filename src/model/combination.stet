// The digits that open a padlock.
must not panic

pub type Combination = Text
  where 3 <= it.size <= 6 and it.bytes.all(byte => byte.is_digit()), "Enter 3 to 6 digits."

// Every combination that one hut has been given, oldest first. Each has the same position here as
// its `Code` has in the hut's `Lock`.
pub data Combinations { all: List<Combination> = [] } where has_no_repeats(all)

fn has_no_repeats(all: [Combination]) -> Bool {
  claim result == every i in 0..all.size {
    every j in 0..i { all[i] != all[j] }
  }

  for i, combination in all {
    if all[..i].has(combination) { return false }
  }

  true
}

// Returns none if the hut has had this combination before.
pub fn Combinations.followed_by(self, next: Combination) -> Combinations? {
  claim (result is none) == @all.has(next)
  claim if result is some(longer) { longer.all == @all + [next] }

  if @all.has(next) { return none }

  // allow(slow-guard): as a `where`, this is also tested of what's read back from the disk.
  Combinations { all: @all + [next] }
}

test "a combination is 3 to 6 plain digits, and may begin with zeros" {
  expect Combination.of(each("007", "0000", "123456")) is not none
  expect Combination.of(each("", "12", "1234567", "12 4", "-123", "12a4", "１２")) is none
}

test "a combination is refused however long ago it was used" {
  used = Combinations { all: ["4071", "2958", "0613"] }
  expect used.followed_by(each("4071", "2958", "0613")) is none
  expect used.followed_by("613") is not none
}
