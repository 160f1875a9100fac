// A character for each of nine changes, which is its number if it's named.
fn picked(text: Str) -> Text {
  numbers = Numbers.read(text) else return "malformed"
  named = numbers.named(9) else return "past the last"
  List.filled_by(9, at => if named[at] { "{at + 1}" } else { "." }).join("")
}

test picked {
  "7,2-4"                        => ".234..7.."
  "3,1-1,3"                      => "1.3......"
  "2-8,3-4,2-3"                  => ".2345678."
  "1-9"                          => "123456789"
  "000000000000000000000000009"  => "........9"
  "10"                           => "past the last"
  "1,9-10"                       => "past the last"
  "18446744073709551617"         => "past the last"
  "1-99999999999999999999999999" => "past the last"
}

test "numbers can't be empty, malformed, 0 or backwards" {
  shape = ["", ",", "1,", ",1", "1,,2", "1, 2", " 1", "1\n", "-", "-1", "1-", "1--2", "1-2-3"]
  digits = ["+1", "1.0", "1_0", "0x1", "all", "٣", "0", "00", "0-2", "1,0", "3-2"]
  for text in shape[..] + digits { expect picked(text) == "malformed" }
}
