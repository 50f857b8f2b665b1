// A model of the whole dialogue, written from README.md and NOTES.md. The director remembers all
// that the server has accepted, and checks each reply against that. Only text passes between them.
import ./model { Beat, Case, Row, Singer, chords, pitch_of, split_name, written }
import ./note { Pitch }

// `chord` is an index in model.chords.
pub data Sung { pitch: Int, chord: Size }
pub data Place { name: Text, at: Size }

pub type Order =
  | voice(name: Text, singer: Singer)
  | drop(name: Text)
  | forbid(List<Text>)
  | melody(List<(Int, Size?)>)
  | clear
  | arrange
  | pin(place: Place, pitch: Int)
  | unpin(Place)
  | key(Int)
  | agree
  | help
  | finish
  | slip(line: Text)

pub type Stage = drafting | revising | trying(shift: Int) | finished

pub data Director {
  stage: Stage = :drafting,
  choir: Map<Text, Singer> = Map(),
  melody: List<Sung> = [],
  forbidden: List<Text> = [],
  shift: Int = 0,
  // Unlike the server's, these are in the agreed key.
  pins: Map<Place, Int> = Map(),
}

pub fn Order.line(self) -> Text {
  match self {
    :voice(name, singer) => "VOICE {name} {singer.words()}"
    :drop(name) => "drop {name.upper_ascii()}"
    :forbid(names) => "FORBID {if names.is_empty() { "none" } else { names.join(" ") }}"
    :melody(phrase) => "MELODY " + phrase.map(((pitch, chord)) => step_text(pitch, chord)).join(" ")
    :clear => "CLEAR"
    :arrange => "ARRANGE"
    :pin(place, pitch) => "PIN {place.name} {place.at + 1} {written(pitch)}"
    :unpin(place) => "Unpin {place.name} {place.at + 1}"
    :key(shift) => "KEY {shift}"
    :agree => "AGREE"
    :help => "HELP"
    :finish => "FINISH"
    :slip(line) => line
  }
}

fn step_text(pitch: Int, chord: Size?) -> Text {
  index = chord else return written(pitch)
  "{written(pitch)}:{chords[index].0}"
}

// The piece that's on show, which is in the key that's being tried if there is one.
pub fn Director.case(self) -> Case {
  shift = if @stage is :trying(tried) { tried } else { @shift }
  var beats = List<Beat>()
  for at, sung in @melody {
    var pins = Map<Int, Int>()
    for part, name in @choir.keys() {
      if @pins.get(Place { name, at }) is some(pitch) { pins[part] = pitch - @shift + shift }
    }

    (chord_name, classes) = chords[sung.chord]
    tones = classes.map(class => (class + shift).floor_mod(12))
    beats.push(Beat { tune: sung.pitch + shift, chord_name, tones, pins })
  }

  Case { singers: @choir.values(), beats, forbidden: @forbidden, shift }
}

fn Director.is_lower(self, name: Text) -> Bool {
  @choir.keys().find(name) is some(part) and part > 0
}

fn Director.may_give(self, order: Order) -> Bool {
  if @stage is :trying(_) { return order is :agree | :arrange | :key(_) | :help }
  is_draft = @stage is :drafting
  match order {
    :voice(_, singer) => singer.low <= singer.high
    :drop(name) => if is_draft { @choir.has(name) } else { @is_lower(name) }
    :forbid(_) | :help => true
    :melody(phrase) => is_draft and (phrase[0].1 is not none or not @melody.is_empty())
    :clear => is_draft
    :arrange => not @choir.is_empty() and not @melody.is_empty()
    :pin(place, _) => not is_draft and @is_lower(place.name) and place.at < @melody.size
    :unpin(place) => @pins.has(place)
    :key(_) => not is_draft
    :finish => not is_draft and @case().reach() == @melody.size
    :agree | :slip(_) => false
  }
}

fn middle(singer: Singer) -> F64 { F64(singer.low + singer.high) / 2.0 }

// A new voice goes just above the first whose middle is lower, but never above a settled melody.
fn Director.welcome(edit self, name: Text, singer: Singer) {
  var choir = Map<Text, Singer>()
  for other_name, other in @choir {
    keeps_melody = choir.is_empty() and @stage is not :drafting
    if not keeps_melody and middle(other) < middle(singer) { choir[name] = singer }
    choir[other_name] = other
  }

  choir[name] = singer  // A Map keeps a key where it was first put.
  @choir = choir
}

fn Director.remember(edit self, order: Order) {
  match order {
    :voice(name, singer) => if @choir.has(name) {
      @choir[name] = singer
    } else {
      @welcome(name, singer)
    }
    :drop(name) => {
      @choir.retain((each, _) => each != name)
      @pins.retain((place, _) => place.name != name)
    }
    :forbid(names) => @forbidden = names
    :melody(phrase) => for (pitch, chord) in phrase {
      @melody.push(Sung { pitch, chord: chord else @melody[@melody.size - 1].chord })
    }
    :clear => @melody = []
    :arrange => @stage = :revising
    :pin(place, pitch) => @pins[place] = pitch
    :unpin(place) => _ = @pins.swap_remove(place)
    :key(shift) => @stage = :trying(shift)
    :agree => {
      shift = @case().shift
      for _, edit pitch in @pins { pitch += shift - @shift }
      @shift = shift
      @stage = :revising
    }
    :finish => @stage = :finished
    :help | :slip(_) => {}
  }
}

const listed_intervals: List<Text> = [
  "seconds", "thirds", "fourths", "tritones", "fifths", "sixths", "sevenths", "octaves",
]

// The line that has to come just before the status, if this order lifts a rule.
fn Director.notice(self, order: Order) -> Text? {
  match order {
    :voice(name, singer) if singer.max_leap is none and @choir.get(name)?.max_leap is not none =>
      "  Now allowed: any leap in {name}"
    :forbid(names) => {
      lifted = listed_intervals.filter(name => @forbidden.has(name) and not names.has(name))
      if lifted.is_empty() { return none }
      "  Now allowed: parallel {lifted.join(" or ")}"
    }
    else => none
  }
}

// Checks the server's reply to an order.
pub fn Director.hear(edit self, order: Order, reply: Str) {
  lines = reply.lines()
  status = lines[lines.size - 1]
  var rows = lines[..lines.size - 1]
  if not @may_give(order) {
    expect rows.is_empty() and status.starts_with("ERR ")
    return
  }

  if @notice(order) is some(notice) {
    expect rows.last() is some(last) and last == notice
    rows = rows[..rows.size - 1]
  }

  expect not rows.any(row => row.contains("Now allowed"))
  @remember(order)
  if order is :help or @stage is :drafting {
    expect status.starts_with("OK")
  } else if @stage is :finished {
    @check_parts(rows)
    expect status == "OK finished"
  } else if @stage is :trying(_) {
    expect rows[rows.size - 1].starts_with("  Trying ")
    @check_tables(rows[..rows.size - 1], status)
  } else {
    @check_tables(rows, status)
  }
}

fn Director.check_parts(self, lines: [Str]) {
  parts = lines.map(line => line.words().list())
  expect parts.map(words => Text(words[0])) == @choir.keys().map(name => "{name}:")
  expect parts.all(words => words.size == 1 + @melody.size)
  check_sung(
    @case(),
    List.filled_by(@melody.size, at => parts.map(words => Pitch(pitch_of(words[1 + at])))),
  )
}

fn check_sung(case: Case, rows: [Row]) {
  for at, row in rows { expect case.allows(at, rows.get(at - 1) else [], row) }
}

data Column { number: Text, chord: Text, cells: List<Text> }

fn Director.read_columns(self, lines: [Str]) -> List<Column> {
  var columns = List<Column>()
  for table_lines in lines.split_where(line => line.is_blank()) {
    rows = table_lines.map(line => line.words().list())
    (numbers, names, voices) = (rows[0], rows[1], rows[2..])
    expect voices.map(words => Text(words[0])) == @choir.keys()
    expect names.size == numbers.size and voices.all(words => words.size == 1 + numbers.size)
    for at, number in numbers {
      columns.push(Column {
        number,
        chord: names[at],
        cells: voices.map(words => Text(words[1 + at])),
      })
    }
  }

  columns
}

fn Director.check_tables(self, lines: [Str], status: Str) {
  case = @case()
  reach = case.reach()
  columns = @read_columns(lines)
  expect columns.size == case.beats.size
  for at, column in columns {
    beat = case.beats[at]
    expect column.number == "{at + 1}"
    expect chord_shape(column.chord, 0) == chord_shape(beat.chord_name, case.shift)
    for part, cell in column.cells {
      expect cell.ends_with("*") == beat.pins.has(part)
      if part == 0 {
        expect pitch_of(cell) == beat.tune
      } else if beat.pins.get(part) is some(pinned) {
        expect pitch_of(cell.trim_suffix("*")) == pinned
      } else {
        expect (cell == ".") == (at >= reach)
      }
    }
  }

  check_sung(
    case,
    columns[..reach].map(
      column => column.cells.map(cell => Pitch(pitch_of(cell.trim_suffix("*"))))
    ),
  )
  if columns.get(reach) is some(blocked) {
    expect status.starts_with("IMPOSSIBLE at chord {reach + 1} ({blocked.chord}): ")
  } else {
    expect status == "OK arranged"
  }
}

// A chord's root and any bass, after a shift, each with the text that follows it.
fn chord_shape(name: Str, shift: Int) -> List<(Int, Text)> {
  name.split('/').map(word => {
    (semitones, rest) = split_name(word)
    ((semitones + shift).floor_mod(12), rest)
  })
}
