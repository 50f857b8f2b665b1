test "a length is above 0 and at most 16, and is whole or over 2, 3, 4, 6 or 8" {
  for above in 0..=130 {
    expect (parse("{above}") is not none) == (1 <= above <= 16)
    if parse("{above}") is some(ticks) { expect ticks == above * ticks_per_beat }
    for below in 0..=25 {
      parsed = parse("{above}/{below}")
      expect (parsed is not none) == (below is 2 | 3 | 4 | 6 | 8 and 0 < above <= 16 * below)
      if parsed is some(ticks) { expect ticks * below == above * ticks_per_beat }
    }
  }
}

test "nothing else is a length" {
  expect parse(each("", "/", "1/", "/2", "1/2/2", "1.5", "+1", "-1", "1/+2", "-1/-2", "2:C"))
    is none

  huge = each("72057594037927936", "9223372036854775807", "99999999999999999999")
  expect parse(huge) is none and parse("{huge}/2") is none and parse("1/{huge}") is none
}

test suffix {
  24  => ""
  48  => "=2"
  12  => "=1/2"
  36  => "=3/2"
  16  => "=2/3"
  11  => "=11/24"
  14  => "=7/12"
  480 => "=20"
}
