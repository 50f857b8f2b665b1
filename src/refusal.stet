// Why a line was refused. A refused line changes nothing.

import ./interval { Interval }

pub type Refusal =
  | not_text
  | line_too_long
  | unknown_command
  | usage(Text)
  | bad_note(Text)
  | bad_chord(Text)
  | bad_length(Text)
  | rest_with_chord
  | bad_meter
  | bad_pickup
  | pickup_too_long
  | bad_verses
  | bad_interval(Text)
  | bad_shift
  | bad_voice_name
  | upside_down_range
  | too_many_voices(limit: Int)
  | unknown_voice(Text)
  | melody_too_long(limit: Int)
  | too_many_rests(limit: Int)
  | no_first_chord
  | no_voices
  | no_melody
  | not_arranged
  | melody_is_settled
  | has_the_melody(voice: Text)
  | unknown_chord(last: Int)
  | not_pinned
  | nothing_to_hold(chord_number: Int)
  | not_held(chord_number: Int)
  | no_proposal
  | key_undecided
  | unfinished(chord_number: Int)
  | too_many_choices
  | busy
  | server_bug

const valid_length =
  "a length like 2 or 3/2: above 0, at most 16, and whole or over 2, 3, 4, 6 or 8"

pub fn Refusal.message(self) -> Text {
  match self {
    :not_text => "send plain text, in UTF-8"
    :line_too_long => "that line is too long"
    :unknown_command => "that isn't a command, and HELP lists them"
    :usage(form) => "write {form}"
    :bad_note(word) => "{word} isn't a note like C4, F#3 or Bb2"
    :bad_chord(word) => "{word} has no chord like C, F#m, Bb7 or G/B after its colon"
    :bad_length(word) => "{word} needs {valid_length}"
    :rest_with_chord => "a rest has no chord"
    :bad_meter => "a meter is a whole number of beats from 2 to 12, or none"
    :bad_pickup => "the pickup needs {valid_length}"
    :pickup_too_long => "a pickup has to be shorter than a bar"
    :bad_verses => "the number of verses is a whole number from 1 to 8"
    :bad_interval(word) => "{word} isn't one of {Interval.all.map(each => each.name).join(", ")}"
    :bad_shift => "a shift is a number of semitones, from -24 to +24"
    :bad_voice_name => "a voice's name is up to 24 letters from a to z, digits and hyphens"
    :upside_down_range => "give the lowest note first"
    :too_many_voices(limit) => "a choir can have at most {limit} voices"
    :unknown_voice(name) => "there's no voice called {name}"
    :melody_too_long(limit) => "a melody can have at most {limit.with_commas()} notes"
    :too_many_rests(limit) => "a melody can have at most {limit.with_commas()} rests"
    :no_first_chord => "the first note needs a chord, as in E4:C"
    :no_voices => "declare a VOICE first"
    :no_melody => "submit a MELODY first"
    :not_arranged => "ARRANGE the piece first"
    :melody_is_settled => "the melody was settled by ARRANGE"
    :has_the_melody(voice) => "{voice} has the melody"
    :unknown_chord(last) => "the last chord is number {last}"
    :not_pinned => "that note isn't pinned"
    :nothing_to_hold(number) => "chord {number} has no note just before it to hold"
    :not_held(number) => "chord {number} isn't held"
    :no_proposal => "try a KEY first"
    :key_undecided => "AGREE to the new key, or go back with ARRANGE"
    :unfinished(number) => "there are no parts to print while chord {number} can't be reached"
    :too_many_choices =>
      "there are too many choices to search, so narrow the ranges or drop a voice"
    :busy => "the server is busy, so try again"
    :server_bug => "the server has a bug, and couldn't do that"
  }
}
