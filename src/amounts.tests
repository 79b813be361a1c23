fn compared(left: Str, right: Str) -> Int? { (try parse(left)).compare(try parse(right)) }

// Writes a number of hundredths, with some needless zeros at each end.
fn spelled(hundredths: Int, zeros: u8) -> Text {
  (minus, padding) = (if hundredths < 0 { "-" } else { "" }, "0".repeat(zeros % 3))
  "{minus}{padding}{hundredths.abs() / 100}.{(hundredths.abs() % 100).zero_pad(2)}{padding}"
}

test "decimals compare as their numbers do" (left: i16, far: i16, step: i8, zeros: (u8, u8)) {
  for right in [Int(far), Int(left), -Int(left), Int(left) + step] {
    expect compared(spelled(left, zeros.0), spelled(right, zeros.1)) == (left - right).sign()
  }
}

expect compared("25.0 KG", "25kg") == 0
  and compared("-0", "0.0") == 0
  and compared(".5%", "0.5 %") == 0

expect compared("9 lb", "9 kg") is none and compared("9", "9 kg") is none

test "no digit is rounded away" {
  nines = "9".repeat(50)
  expect compared("0.{nines}", "1") == -1 and compared("{nines}8", "{nines}7.{nines}") == 1
}

test "what only begins like a number isn't one" {
  expect parse(
    each("", "-", "--1", "kg", "4.", "1.2.3", "4-5 kg", "1,200 g", "4 1/2", "2026-11-12", "$50")
  ) is none
}
