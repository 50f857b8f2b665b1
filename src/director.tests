// A model of the whole dialogue, written from README.md and NOTES.md. The director remembers all
// that the server has accepted, and checks each reply against that. Only text passes between them.
import ./copyist { Barring, Fraction, Sound }
import ./model { Case, Singer, Step, chords, pitch_of, split_name, written }
import ./note { Pitch }
import ./tables { Table, name_in }

// `chord` is an index in model.chords.
pub data Sung { pitch: Int, chord: Size }
pub data Place { name: Text, at: Size }

// One word of a phrase. A rest has no pitch.
pub data Word { pitch: Int?, chord: Size? = none, length: Fraction? = none }

pub type Order =
  | voice(name: Text, singer: Singer)
  | drop(name: Text)
  | forbid(List<Text>)
  | meter(Barring?)
  | verses(Int)
  | melody(List<Word>)
  | clear
  | arrange
  | pin(place: Place, pitch: Int)
  | unpin(Place)
  | hold(List<Int>)
  | hold_passing
  | unhold(List<Int>)
  | key(Int)
  | agree
  | help
  | parts
  | finish
  | slip(line: Text)

pub type Stage = drafting | revising | trying(shift: Int) | finished

pub data Director {
  stage: Stage = :drafting,
  choir: Map<Text, Singer> = Map(),
  melody: List<Sung> = [],
  sounds: List<Sound> = [],
  barring: Barring? = none,
  verses: Int = 1,
  holds: Set<Int> = Set(),
  forbidden: List<Text> = [],
  shift: Int = 0,
  // Unlike the server's, these are in the agreed key.
  pins: Map<Place, Int> = Map(),
  // Each part's notes, as the last table in the agreed key named them.
  shown: List<List<Text>> = [],
}

pub fn Order.line(self) -> Text {
  match self {
    :voice(name, singer) => "VOICE {name} {singer.words()}"
    :drop(name) => "drop {name.upper_ascii()}"
    :forbid(names) => "FORBID {if names.is_empty() { "none" } else { names.join(" ") }}"
    :meter(none) => "METER none"
    :meter(some(barring)) => "METER {barring.beats}{if barring.pickup is some(length) { " PICKUP {length.text()}" } else { "" }}"
    :verses(count) => "VERSES {count}"
    :melody(phrase) => "MELODY " + phrase.map(word => word.text()).join(" ")
    :clear => "CLEAR"
    :arrange => "ARRANGE"
    :pin(place, pitch) => "PIN {place.name} {place.at + 1} {written(pitch)}"
    :unpin(place) => "Unpin {place.name} {place.at + 1}"
    :hold(steps) => "HOLD " + steps.map(at => "{at + 1}").join(" ")
    :hold_passing => "HOLD passing"
    :unhold(steps) => "UNHOLD " + steps.map(at => "{at + 1}").join(" ")
    :key(shift) => "KEY {shift}"
    :agree => "AGREE"
    :help => "HELP"
    :parts => "PARTS"
    :finish => "FINISH"
    :slip(line) => line
  }
}

fn Word.text(self) -> Text {
  var text: Text = if @pitch is some(pitch) { written(pitch) } else { "R" }
  if @chord is some(index) { text.add(":{chords[index].0}") }
  if @length is some(length) { text.add("={length.text()}") }
  text
}

// The piece that's on show, which is in the key that's being tried if there is one.
pub fn Director.case(self) -> Case {
  shift = if @stage is :trying(tried) { tried } else { @shift }
  var steps = List<Step>()
  for at, sung in @melody {
    var pins = Map<Int, Int>()
    for part, name in @choir.keys() {
      if @pins.get(Place { name, at }) is some(pitch) { pins[part] = pitch - @shift + shift }
    }

    (chord_name, classes) = chords[sung.chord]
    tones = classes.map(class => (class + shift).floor_mod(12))
    steps.push(Step { tune: sung.pitch + shift, chord_name, tones, pins, is_held: @holds.has(at) })
  }

  Case { singers: @choir.values(), steps, forbidden: @forbidden, shift, verses: @verses }
}

fn Director.is_lower(self, name: Text) -> Bool {
  @choir.keys().find(name) is some(part) and part > 0
}

// Where each note is among the sounds.
fn Director.note_places(self) -> List<Int> {
  List.filled_by(@sounds.size, index => index).filter(index => not @sounds[index].is_rest)
}

fn Director.may_hold(self, at: Int) -> Bool {
  0 < at < @melody.size and not @sounds[@note_places()[at] - 1].is_rest
}

fn Director.may_give(self, order: Order) -> Bool {
  if @stage is :trying(_) { return order is :agree | :arrange | :key(_) | :help }
  is_draft = @stage is :drafting
  match order {
    :voice(_, singer) => singer.low <= singer.high
    :drop(name) => if is_draft { @choir.has(name) } else { @is_lower(name) }
    :forbid(_) | :help => true
    :meter(some(Barring { beats, pickup: some(length) })) => length.above < beats * length.below
    :meter(_) => true
    :verses(count) => 1 <= count <= 8
    :melody(phrase) => {
      first = phrase.first_where(word => word.pitch is not none) else return is_draft
      is_draft and (first.chord is not none or not @melody.is_empty())
    }
    :clear => is_draft
    :arrange => not @choir.is_empty() and not @melody.is_empty()
    :pin(place, _) => not is_draft and @is_lower(place.name) and place.at < @melody.size
    :unpin(place) => @pins.has(place)
    :hold(steps) => not is_draft and steps.all(at => @may_hold(at))
    :unhold(steps) => steps.all(at => @holds.has(at))
    :hold_passing | :key(_) => not is_draft
    :parts if is_draft => not @melody.is_empty()
    :parts | :finish => not is_draft and @case().is_possible()
    :agree | :slip(_) => false
  }
}

fn middle(singer: Singer) -> F64 { F64(singer.low + singer.high) / 2.0 }

// A new voice goes just above the first whose middle is lower, but never above a settled melody.
fn Director.welcome(edit self, name: Text, singer: Singer) {
  var choir = Map<Text, Singer>()
  for other_name, other in @choir {
    keeps_melody = choir.is_empty() and @stage is not :drafting
    if not keeps_melody and middle(other) < middle(singer) { choir[name] = singer }
    choir[other_name] = other
  }

  choir[name] = singer  // A Map keeps a key where it was first put.
  @choir = choir
}

fn Director.remember(edit self, order: Order) {
  match order {
    :voice(name, singer) => if @choir.has(name) {
      @choir[name] = singer
    } else {
      @welcome(name, singer)
    }
    :drop(name) => {
      @choir.retain((each, _) => each != name)
      @pins.retain((place, _) => place.name != name)
    }
    :forbid(names) => @forbidden = names
    :meter(barring) => @barring = barring
    :verses(count) => @verses = count
    :melody(phrase) => for word in phrase {
      @sounds.push(Sound { length: word.length else Fraction {}, is_rest: word.pitch is none })
      pitch = word.pitch else continue
      @melody.push(Sung { pitch, chord: word.chord else @melody[@melody.size - 1].chord })
    }
    :clear => {
      @melody = []
      @sounds = []
    }
    :arrange => @stage = :revising
    :pin(place, pitch) => @pins[place] = pitch
    :unpin(place) => _ = @pins.swap_remove(place)
    :hold(steps) => @holds.extend(steps)
    :hold_passing => for at, sung in @melody {
      is_outside = not chords[sung.chord].1.has(sung.pitch % 12)
      if is_outside and @may_hold(at) and sung.chord == @melody[at - 1].chord { @holds.add(at) }
    }
    :unhold(steps) => for at in steps { @holds.swap_remove(at) }
    :key(shift) => @stage = :trying(shift)
    :agree => {
      shift = @case().shift
      for _, edit pitch in @pins { pitch += shift - @shift }
      @shift = shift
      @stage = :revising
    }
    :finish => @stage = :finished
    :parts | :help | :slip(_) => {}
  }
}

const listed_intervals: List<Text> = [
  "seconds", "thirds", "fourths", "tritones", "fifths", "sixths", "sevenths", "octaves",
]

// The line that has to come just before the status, if this order lifts a rule.
fn Director.notice(self, order: Order) -> Text? {
  match order {
    :voice(name, singer) if singer.max_leap is none and @choir.get(name)?.max_leap is not none =>
      "  Now allowed: any leap in {name}"
    :forbid(names) => {
      lifted = listed_intervals.filter(name => @forbidden.has(name) and not names.has(name))
      if lifted.is_empty() { return none }
      "  Now allowed: parallel {lifted.join(" or ")}"
    }
    else => none
  }
}

// Checks the server's reply to an order.
pub fn Director.hear(edit self, order: Order, reply: Str) {
  lines = reply.lines()
  status = lines[lines.size - 1]
  var rows = lines[..lines.size - 1]
  if not @may_give(order) {
    expect rows.is_empty() and status.starts_with("ERR ")
    return
  }

  if @notice(order) is some(notice) {
    expect rows.last() is some(last) and last == notice
    rows = rows[..rows.size - 1]
  }

  expect not rows.any(row => row.contains("Now allowed"))
  @remember(order)
  if order is :parts {
    if @stage is :drafting { @check_melody(rows) } else { @check_parts(rows) }
    expect status == "OK parts"
  } else if order is :verses(count) and @stage is :drafting {
    expect rows.is_empty() and status == "OK {count} verse{if count > 1 { "s" } else { "" }}"
  } else if order is :help or @stage is :drafting {
    expect status.starts_with("OK")
  } else if @stage is :finished {
    @check_parts(rows)
    expect status == "OK finished"
  } else if @stage is :trying(_) {
    expect rows[rows.size - 1].starts_with("  Trying ")
    @check_table(tables.read(rows[..rows.size - 1]), status)
  } else {
    table = tables.read(rows)
    @check_table(table, status)
    @shown = table.voices.map(voice => table.cells_of(voice).map(name_in))
  }
}

fn Director.line(self, label: Str, part: Int, names: [Text], verses: Int) -> Text {
  var sounds = copy @sounds
  for at, index in @note_places() { sounds[index].is_held = part > 0 and @holds.has(at) }
  verse = copyist.write_out(sounds, names, @barring).join(" ")
  "  {label}: {List.filled(verses, verse).join(" || ")}"
}

fn Director.check_melody(self, lines: [Str]) {
  expect lines.size == 1
    and lines[0] == @line("melody", 0, @melody.map(sung => written(sung.pitch)), verses: 1)
}

// The parts have the last table's notes, which still keep every rule, from verse to verse as well.
fn Director.check_parts(self, lines: [Str]) {
  expect lines.size == @choir.size
  for part, name in @choir.keys() {
    expect lines[part] == @line(name, part, @shown[part], @verses)
  }

  rows = List.filled_by(@melody.size, at => @shown.map(names => Pitch(pitch_of(names[at]))))
  expect @case().allows_all(rows)
}

fn Director.check_table(self, table: Table, status: Str) {
  case = @case()
  reach = case.reach()
  columns = table.columns
  expect table.voices == @choir.keys() and columns.size == case.steps.size
  if @barring is some(barring) {
    expect columns.filter_map(column => copy column.bar)
      == barring.starts(@sounds).map(bar => "{bar}")
  } else {
    expect columns.all(column => column.bar is none)
  }

  for at, column in columns {
    step = case.steps[at]
    expect column.number == "{at + 1}"
    expect chord_shape(column.chord, 0) == chord_shape(step.chord_name, case.shift)
    for part, cell in column.cells {
      expect cell.ends_with("*") == step.pins.has(part)
      expect cell.starts_with("~") == (part > 0 and step.is_held)
      if part == 0 {
        expect pitch_of(cell) == step.tune
      } else if step.pins.get(part) is some(pinned) {
        expect pitch_of(name_in(cell)) == pinned
      } else {
        expect (name_in(cell) == ".") == (at >= reach)
      }
    }
  }

  rows = table.rows(reach)
  expect case.allows_start(rows)
  if columns.get(reach) is some(blocked) {
    expect status.starts_with("IMPOSSIBLE at chord {reach + 1} ({blocked.chord}): ")
  } else if case.allows_all(rows) {
    expect status == "OK arranged"
  } else {
    expect not case.is_possible()
    expect status.starts_with("IMPOSSIBLE at chord 1 ({columns[0].chord}): ")
  }
}

// A chord's root and any bass, after a shift, each with the text that follows it.
fn chord_shape(name: Str, shift: Int) -> List<(Int, Text)> {
  name.split('/').map(word => {
    (semitones, rest) = split_name(word)
    ((semitones + shift).floor_mod(12), rest)
  })
}
