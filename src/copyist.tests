// A model of how a section's line is written out, which goes through the piece a moment at a time.
// It calls none of the server's code.

const moments_per_beat = 48

// A number of beats as it's typed, which needn't be in lowest terms.
pub data Fraction { above: Int = 1, below: Int = 1 }

pub fn Fraction.text(self) -> Text {
  if @below == 1 { "{@above}" } else { "{@above}/{@below}" }
}

pub fn Fraction.moments(self) -> Int { moments_per_beat * @above / @below }

fn in_lowest_terms(moments: Int) -> Fraction {
  var below = 1
  while moments * below % moments_per_beat != 0 { below += 1 }
  Fraction { above: moments * below / moments_per_beat, below }
}

pub data Barring { beats: Int, pickup: Fraction? }

// The bar of each of a piece's moments.
fn Barring.numbers(self, moments: Int) -> List<Int> {
  var numbers = List.filled(@pickup?.moments() else 0, 0), bar = 1
  while numbers.size < moments {
    numbers.grow_by(@beats * moments_per_beat, bar)
    bar += 1
  }

  numbers
}

// A note or a rest, for one section.
pub data Sound { length: Fraction, is_rest: Bool, is_held: Bool = false }

// The bar in which each note begins.
pub fn Barring.starts(self, sounds: [Sound]) -> List<Int> {
  numbers = @numbers(sounds.sum(sound => sound.length.moments()))
  var starts = List<Int>(), now = 0
  for sound in sounds {
    if not sound.is_rest { starts.push(numbers[now]) }
    now += sound.length.moments()
  }

  starts
}

// The words of a line. `names` has one name for each note, whether or not it's held.
pub fn write_out(sounds: [Sound], names: [Text], barring: Barring?) -> List<Text> {
  // For each moment, the index in `begun` of what's being sung.
  var begun = List<Text>(), sounding = List<Int>(), notes = 0
  for sound in sounds {
    if sound.is_rest { begun.push("R") } else if not sound.is_held { begun.push(names[notes]) }
    if not sound.is_rest { notes += 1 }
    sounding.grow_by(sound.length.moments(), begun.size - 1)
  }

  bars = barring?.numbers(sounding.size) else List.filled(sounding.size, 1)
  var words = List<Text>(), moments = 0
  for now, index in sounding {
    moments += 1
    goes_on = sounding.get(now + 1) == index
    ends_bar = now + 1 < sounding.size and bars[now + 1] != bars[now]
    if goes_on and not ends_bar { continue }

    length = if moments == moments_per_beat { "" } else { "={in_lowest_terms(moments).text()}" }
    tie = if goes_on and begun[index] != "R" { "~" } else { "" }
    words.push("{begun[index]}{length}{tie}")
    if ends_bar { words.push("|") }
    moments = 0
  }

  words
}
