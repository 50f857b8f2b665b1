// Reads a director's line as a command.
import ./chord { Chord }
import ./interval { Interval }
import ./key { Shift }
import ./length { Length, ticks_per_beat }
import ./meter { Beats, Meter }
import ./note { Note, Pitch }
import ./piece { Entry, Verses, Voice }
import ./refusal { Refusal }

pub type Command =
  | change(Change)
  | melody(List<Entry>)
  | clear
  | arrange
  | pin(name: Text, at: Size, pitch: Pitch)
  | unpin(name: Text, at: Size)
  | hold(steps: List<Size>)
  | hold_passing
  | unhold(steps: List<Size>)
  | key(Shift)
  | agree
  | parts
  | finish
  | help
  | quit

// A change to how the melody is arranged, barred or repeated, which can be made both before and
// during revision.
pub type Change =
  | voice(Voice)
  | drop(name: Text)
  | forbid(List<Interval>)
  | meter(Meter?)
  | verses(Verses)

pub table Verb | form: Str                              | purpose: Str {
  voice        | "VOICE name low high [LEAP semitones]" | "add a voice where its range fits, or change one"
  drop         | "DROP name"                            | "do without a voice"
  forbid       | "FORBID interval ..."                  | "set the forbidden parallels: fifths octaves, say, or none"
  meter        | "METER beats [PICKUP length]"          | "set 2 to 12 beats to a bar, or none"
  verses       | "VERSES number"                        | "say how many times the piece is sung, from 1 to 8"
  melody       | "MELODY note:chord ..."                | "add to the melody, as in MELODY E4:C D4:G7 F4 E4:C"
  clear        | "CLEAR"                                | "start the melody again"
  arrange      | "ARRANGE"                              | "settle the melody and start revising, or show the arrangement again"
  pin          | "PIN name chord-number note"           | "insist on a note, as in PIN alto 3 E4"
  unpin        | "UNPIN name chord-number"              | "let it be chosen again"
  hold         | "HOLD chord-number ..."                | "make the lower parts keep their notes from the chord before"
  unhold       | "UNHOLD chord-number ..."              | "let them move again"
  key          | "KEY semitones"                        | "try a shift from the submitted key, from -24 to +24"
  agree        | "AGREE"                                | "adopt the key that was just tried"
  parts        | "PARTS"                                | "print a line for each section, or before ARRANGE the melody's"
  finish       | "FINISH"                               | "print a line for each section, and leave"
  help         | "HELP"                                 | "list the commands"
  quit         | "QUIT"                                 | "leave without the parts"
}

const max_name_size = 24

pub fn parse(line: [u8]) -> Command {
  text = line.utf8() else fail Refusal.not_text

  // A refusal may quote a word, which mustn't be able to control a terminal.
  if text.char_list().any(c => c != '\t' and c.is_unsafe_to_print()) { fail Refusal.not_text }

  words = text.words().list()
  first = words.first() else fail Refusal.unknown_command
  verb = Verb.from_name(first.lower_ascii()) else fail Refusal.unknown_command
  match (verb, words[1..]) {
    (:voice, [name, low, high]) => :change(:voice(parse_voice(name, low, high, none)))
    (:voice, [name, low, high, leap, size]) if leap.equals_no_case_ascii("leap") => {
      :change(:voice(parse_voice(name, low, high, parse_count(size, verb))))
    }
    (:drop, [name]) => :change(:drop(parse_name(name)))
    (:forbid, [word]) if word.equals_no_case_ascii("none") => :change(:forbid([]))
    (:forbid, [_, ..]) => :change(:forbid(words[1..].map(parse_interval)))
    (:meter, [word]) if word.equals_no_case_ascii("none") => :change(:meter(none))
    (:meter, [beats]) => :change(:meter(parse_meter(beats, none)))
    (:meter, [beats, word, pickup]) if word.equals_no_case_ascii("pickup") =>
      :change(:meter(parse_meter(beats, pickup)))
    (:verses, [number]) => :change(:verses(parse_verses(number)))
    (:melody, [_, ..]) => :melody(words[1..].map(parse_entry))
    (:clear, []) => :clear
    (:arrange, []) => :arrange
    (:pin, [name, number, sung]) =>
      :pin(parse_name(name), parse_index(number, verb), parse_note(sung).pitch)
    (:unpin, [name, number]) => :unpin(parse_name(name), parse_index(number, verb))
    (:hold, [word]) if word.equals_no_case_ascii("passing") => :hold_passing
    (:hold, [_, ..]) => :hold(words[1..].map(number => parse_index(number, verb)))
    (:unhold, [_, ..]) => :unhold(words[1..].map(number => parse_index(number, verb)))
    (:key, [shift]) => :key(parse_shift(shift))
    (:agree, []) => :agree
    (:parts, []) => :parts
    (:finish, []) => :finish
    (:help, []) => :help
    (:quit, []) => :quit
    else => fail Refusal.usage(verb.form)
  }
}

fn parse_voice(name: Str, low: Str, high: Str, max_leap: Size?) -> Voice {
  Voice { name: parse_name(name), low: parse_note(low), high: parse_note(high), max_leap }
}

fn parse_name(word: Str) -> Text {
  is_plain = word.bytes.all(byte => byte.is_letter() or byte.is_digit() or byte == '-')
  if not is_plain or word.size > max_name_size { fail Refusal.bad_voice_name }
  word.lower_ascii()
}

fn parse_note(word: Str) -> Note { note.parse(word) else fail Refusal.bad_note(word) }

fn parse_entry(word: Str) -> Entry { Entry { sung: parse_sung(word), length: parse_length(word) } }

fn parse_length(word: Str) -> Length {
  text = word.cut('=').1 else return ticks_per_beat
  length.parse(text) else fail Refusal.bad_length(word)
}

// Returns none for a rest.
fn parse_sung(word: Str) -> (Note, Chord?)? {
  (note_text, after_colon) = word.cut('=').0.cut(':')
  if note_text == "R" {
    if after_colon is not none { fail Refusal.rest_with_chord }
    return none
  }

  sung = note.parse(note_text) else fail Refusal.bad_note(word)
  chord_text = after_colon else return (sung, none)
  (sung, chord.parse(chord_text) else fail Refusal.bad_chord(word))
}

fn parse_meter(beats_word: Str, pickup_word: Str?) -> Meter {
  number = beats_word.parse_digits(10) else fail Refusal.bad_meter
  beats = Beats.of(number) else fail Refusal.bad_meter
  word = pickup_word else return Meter { beats, pickup: 0 }
  pickup = length.parse(word) else fail Refusal.bad_pickup
  if pickup >= beats * ticks_per_beat { fail Refusal.pickup_too_long }
  Meter { beats, pickup }
}

fn parse_verses(word: Str) -> Verses {
  number = word.parse_digits(10) else fail Refusal.bad_verses
  Verses.of(number) else fail Refusal.bad_verses
}

fn parse_interval(word: Str) -> Interval {
  Interval.from_name(word.lower_ascii()) else fail Refusal.bad_interval(word)
}

fn parse_count(word: Str, verb: Verb) -> Size {
  number = word.parse_digits(10) else fail Refusal.usage(verb.form)
  Size.of(number) else fail Refusal.usage(verb.form)
}

// Directors count chords from 1.
fn parse_index(word: Str, verb: Verb) -> Size {
  Size.of(parse_count(word, verb) - 1) else fail Refusal.usage(verb.form)
}

fn parse_shift(word: Str) -> Shift {
  number = word.to_int() else fail Refusal.bad_shift
  Shift.of(number) else fail Refusal.bad_shift
}
