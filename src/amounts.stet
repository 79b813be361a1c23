// Amounts such as "4.5 kg". They're kept as digits, so that they're exact however long they are.
import unicode

// `whole` has no zeros at its start and `fraction` none at its end, and zero isn't negative.
// `words` has been through `unicode.name_key`.
pub data Amount { is_negative: Bool, whole: Text, fraction: Text, words: Text }

pub fn parse(written: Str) -> Amount? {
  (number, rest) =
    unicode.split_prefix_where(written.trim_prefix("-"), c => c.is_digit() or c == '.')
  if number.is_empty() or number.ends_with(".") or number.count(".") > 1 { return none }

  // Otherwise "4-5 kg", "4 1/2" or a date would be taken for its first digits.
  words = unicode.name_key(rest)
  if words.char_list().first() is some(c) and not (unicode.is_letter(c) or c is '%' | '°') {
    return none
  }

  (before, after) = number.cut('.')
  (whole, fraction) = (before.trim_start_chars("0"), (after else "").trim_end_chars("0"))
  is_zero = whole.is_empty() and fraction.is_empty()
  Amount { is_negative: written.starts_with("-") and not is_zero, whole, fraction, words }
}

// Returns -1 if this is less than `other`, 0 if they're equal, and 1 if it's more. Returns none if
// their words differ.
pub fn Amount.compare(self, other: Amount) -> Int? {
  if @words != other.words { return none }
  if self == other { return 0 }
  if @is_negative != other.is_negative {
    return if @is_negative { -1 } else { 1 }
  }

  is_nearer_zero =
    (@whole.size, @whole, @fraction) < (other.whole.size, other.whole, other.fraction)
  if is_nearer_zero == @is_negative { 1 } else { -1 }
}
