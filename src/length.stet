// How long a note or a rest lasts, and how that's written. Time is counted in ticks, so it's exact.

// Every denominator divides this.
pub const ticks_per_beat = 24
const denominators: List<Int> = [2, 3, 4, 6, 8]

// A length that a director can give, in ticks.
pub type Length = Int where 1 <= it <= 16 * ticks_per_beat

// Reads a number of beats, such as "2" or "3/2".
pub fn parse(word: Str) -> Length? {
  (above, below) = word.cut('/')
  numerator = try Size.of(try above.parse_digits(10))
  digits = below else return Length.of(numerator * ticks_per_beat)
  denominator = try Size.of(try digits.parse_digits(10))
  if not denominators.has(denominator) { return none }
  Length.of(numerator * ticks_per_beat / denominator)
}

// Writes a number of beats, in lowest terms.
pub fn text(ticks: Int) -> Text {
  common = ticks.gcd(ticks_per_beat)
  (numerator, denominator) = (ticks / common, ticks_per_beat / common)
  if denominator == 1 { "{numerator}" } else { "{numerator}/{denominator}" }
}

// What follows a note or a rest of this length. One beat goes without saying.
pub fn suffix(ticks: Int) -> Text {
  if ticks == ticks_per_beat { "" } else { "={text(ticks)}" }
}
