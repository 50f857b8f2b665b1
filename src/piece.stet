// All that a director has told us: who is singing, what they sing, and how it should be arranged.
import ./chord { Chord, Role }
import ./edits
import ./interval { Interval }
import ./key { Key, Shift }
import ./length { Length }
import ./meter { Meter }
import ./note { Note, Pitch }
import ./refusal { Refusal }
import ./rhythm { Slot, Span }
import ./timing

const max_voices = 8
const max_steps = 1000
const max_rests = 1000

// How many times the piece is sung, without a break.
pub type Verses = Int where 1 <= it <= 8

// One section of the choir. `max_leap` is the most semitones that it can move at once.
pub data Voice { name: Text, low: Note, high: Note, max_leap: Size? }

// Twice the middle of the range, since the middle itself may fall between two semitones.
fn Voice.height(self) -> Int { @low.pitch + @high.pitch }

// A note of the melody, and the chord under it. The lower parts get one note for each step.
pub data Step { note: Note, chord: Chord }

// One word of a phrase. `sung` is none for a rest.
pub data Entry { sung: (Note, Chord?)?, length: Length }

pub type Piece {
  // These are in order from the top. The first sings the melody, and a voice's index is its "part".
  pub readonly voices: List<Voice> = [],
  // The melody and the pins stay in the submitted key, and `key` is applied as they're read.
  pub readonly melody: List<Step> = [],
  pub readonly rhythm: List<Slot> = [],
  pub readonly meter: Meter? = none,
  pub readonly verses: Verses = 1,
  pub readonly key: Key = Key { shift: 0, fifths: 0 },
  pub readonly forbidden: List<Interval> = [],
  // The pinned pitches, by the voice's name and the step.
  pub readonly pins: Map<(Text, Size), Int> = Map(),
  // The steps at which every lower part keeps its note from the step before.
  pub readonly holds: Set<Size> = Set(),
}
  // A name means one voice, so a command can't change one and leave its twin as it was.
  claim every lower in 0..@voices.size {
    every upper in 0..lower { @voices[upper].name != @voices[lower].name }
  }

  // Every note has a length, and every length that isn't a rest's has a note.
  claim @rhythm.count(slot => not slot.is_rest) == @melody.size

  // A hold always has a note to keep.
  claim every at in @holds { edits.can_be_held(@rhythm, at) }

pub fn Piece.new() -> Piece { Piece {} }

fn Piece.find_part(self, name: Str) -> Size? { @voices.find_where(voice => voice.name == name) }

// Adds a voice where its range fits, or replaces the one that has its name.
pub fn Piece.declare(edit self, voice: Voice, is_melody_settled: Bool) {
  claim if succeeds {
    edits.keeps_voices(old self, :change(:voice(voice)), self, not is_melody_settled)
  }

  if voice.low.pitch > voice.high.pitch { fail Refusal.upside_down_range }
  if @find_part(voice.name) is some(part) {
    @voices[part] = voice
  } else {
    if @voices.size >= max_voices { fail Refusal.too_many_voices(max_voices) }
    var part = if is_melody_settled { 1 } else { 0 }
    while part < @voices.size and @voices[part].height() >= voice.height() { part += 1 }
    @voices.insert(part, voice)
  }
}

pub fn Piece.drop(edit self, name: Str) {
  part = @find_part(name) else fail Refusal.unknown_voice(name)
  _ = @voices.remove(part)
  @pins.retain((place, _) => place.0 != name)
}

// Adds a phrase to the melody. A note that has no chord keeps the one before it.
pub fn Piece.add_phrase(edit self, phrase: [Entry]) {
  claim succeeds == edits.is_valid_phrase(old self, phrase)
  claim if succeeds {
    edits.is_continued(old @melody, edits.notes_in(phrase), @melody)
  }

  claim if succeeds { @rhythm == old @rhythm + edits.slots_in(phrase) }

  notes = phrase.filter_map(entry => entry.sung)
  rests = @rhythm.count(slot => slot.is_rest) + phrase.count(entry => entry.sung is none)
  if notes.size > max_steps - @melody.size { fail Refusal.melody_too_long(max_steps) }
  if rests > max_rests { fail Refusal.too_many_rests(max_rests) }
  for (note, named) in notes {
    chord = named else @melody.last()?.chord else fail Refusal.no_first_chord
    @melody.push(Step { note, chord })
  }

  @rhythm += phrase.map(entry => Slot { length: entry.length, is_rest: entry.sung is none })
}

pub fn Piece.clear_melody(edit self) {
  @melody.clear()
  @rhythm.clear()
  @holds.clear()
}

pub fn Piece.set_meter(edit self, meter: Meter?) { @meter = meter }

pub fn Piece.set_verses(edit self, verses: Verses) { @verses = verses }

// Replaces the list of forbidden parallels.
pub fn Piece.forbid(edit self, intervals: [Interval]) {
  @forbidden = Interval.all.filter(interval => intervals.has(interval))
}

pub fn Piece.change_key(edit self, shift: Shift) {
  names = @melody.flat_map(step => step.chord.names() + [Int(step.note.name)])
  @key = key.choose(shift, names)
}

// The melody's pitch at this step, in the present key.
pub fn Piece.tune(self, at: Size) -> Int { @melody[at].note.pitch + @key.shift }

// The notes and rests that a section sings, in order.
pub fn Piece.line(self, part: Size) -> List<Span> {
  claim if part == 0 {
    timing.is_as_submitted(result, @rhythm)
  } else {
    timing.is_accompaniment(result, rhythm.spans(@rhythm), @holds)
  }

  // No section ends early or late, sings through a rest, or is silent by itself.
  claim timing.is_unbroken(result, @rhythm.sum(slot => slot.length))
  claim every span: Span {
    if span.step is none { result.has(span) == rhythm.spans(@rhythm).has(span) }
  }

  tune = rhythm.spans(@rhythm)
  if part == 0 { tune } else { rhythm.join(tune, @holds) }
}

// What a pitch in the present key is to the chord at this step, if it belongs to it.
pub fn Piece.role(self, at: Size, pitch: Int) -> Role? {
  @melody[at].chord.role(pitch - @key.shift)
}

// The pitch that's pinned here, in the present key.
pub fn Piece.pinned(self, at: Size, part: Size) -> Int? {
  pitch = try @pins.get((copy @voices[part].name, at))
  pitch + @key.shift
}

// Any pitch can be pinned. If it can't be sung there, the search stops at that chord.
pub fn Piece.pin(edit self, name: Str, at: Size, pitch: Pitch) {
  @check_place(name, at)
  @pins[(Text(name), at)] = pitch - @key.shift
}

pub fn Piece.unpin(edit self, name: Str, at: Size) {
  @check_place(name, at)
  if @pins.swap_remove((Text(name), at)) is none { fail Refusal.not_pinned }
}

fn Piece.check_place(self, name: Str, at: Size) {
  part = @find_part(name) else fail Refusal.unknown_voice(name)
  if part == 0 { fail Refusal.has_the_melody(name) }
  if at >= @melody.size { fail Refusal.unknown_chord(last: @melody.size) }
}

// Whether this part has to keep its note from the step before.
pub fn Piece.is_held(self, at: Size, part: Size) -> Bool { part > 0 and @holds.has(at) }

// As with a pin, a hold that can't be sung is kept, and the search stops at that chord.
pub fn Piece.hold(edit self, steps: [Size]) {
  for at in steps {
    if at >= @melody.size { fail Refusal.unknown_chord(last: @melody.size) }
    if not @follows_note(at) { fail Refusal.nothing_to_hold(at + 1) }
  }

  @holds.extend(steps)
}

pub fn Piece.hold_passing(edit self) {
  @hold(List.filled_by(@melody.size, at => Size(at)).filter(at => @is_passing(at)))
}

// Whether the melody steps outside a chord that's still sounding.
fn Piece.is_passing(self, at: Size) -> Bool {
  @follows_note(at) and @melody[at].chord == @melody[at - 1].chord and @role(at, @tune(at)) is none
}

pub fn Piece.unhold(edit self, steps: [Size]) {
  for at in steps {
    if not @holds.has(at) { fail Refusal.not_held(at + 1) }
  }

  @holds.retain(at => not steps.has(at))
}

fn Piece.follows_note(self, at: Size) -> Bool { at > 0 and not rhythm.follows_rest(@rhythm, at) }
