// A random combination for a warden who'd rather not think of one. The server still refuses it if
// the hut has had it before.

pub fn combination(dials: Int) -> Text {
  loop {
    digits = Random.below(10.pow(dials)).zero_pad(dials)
    if not is_easy_to_guess(digits) { return digits }
  }
}

fn is_easy_to_guess(digits: Str) -> Bool {
  Set.of(digits.bytes).size <= 2 or "01234567890".contains(digits) or "09876543210".contains(digits)
}

test "repeats and runs are easy to guess" {
  expect is_easy_to_guess(each("0000", "1212", "1234", "7890", "654321"))
  expect not is_easy_to_guess(each("4071", "0613", "295"))
}
