test "a length has minutes, seconds or both" {
  for (word, seconds) in [
    ("1s", 1),
    ("45s", 45),
    ("90s", 90),
    ("2m", 120),
    ("1m30s", 90),
    ("1m05s", 65),
    ("0m90s", 90),
    ("60m", 3600),
    ("3600s", 3600),
    ("59m60s", 3600),
  ] {
    expect parse(word) == seconds
  }
}

test "a length outside 1s to 60m is refused" {
  expect parse(each("0s", "0m", "0m0s", "61m", "3601s", "60m1s", "65537s", "-1s", "2m-1s")) is none
  expect parse(each("307445734561825861m", "99999999999999999999s")) is none
}

test "so is anything else" {
  expect parse(
    each("5", "s", "m", "1ms", "m5s", "1m30", "30s1m", "1m1m", "1h", "1.5m", "2M", "+5s")
  ) is none
}

expect [0, 59, 60, 90, 3600].map(n => describe(n)) == ["0s", "59s", "1m", "1m30s", "60m"]

test "every length reads back as it's written" {
  for seconds in 1..=3600 { expect parse(describe(seconds)) == seconds }
}
