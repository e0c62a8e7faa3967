expect parse_tonnes("250") == 250_000 and parse_tonnes("0.001") == 1
expect parse_metres("2.5") == 2_500 and parse_metres("1000") == 1_000_000
expect parse_reading("-0.4") == -400 and parse_reading("-1000.001") is none
expect tonnes(0) == "0 t" and tonnes(100_000) == "100 t" and tonnes(37_330) == "37.33 t"
expect metres(0) == "0.00 m" and metres(-300) == "-0.30 m" and metres(2_505) == "2.505 m"

test "a number that's malformed, too fine or out of range is refused, and never rounded" {
  word = each("", "x", "2,5", "-0.001", "1.0001", "100000.001", "99999999999999999999", "nan")
  expect parse_tonnes(word) is none and parse_metres(word) is none
}

test "what's shown reads back the same" (weight: Kilograms, length: Millimetres) {
  expect parse_tonnes(tonnes(weight).trim_suffix(" t")) == weight
  expect parse_metres(metres(length).trim_suffix(" m")) == length
}
