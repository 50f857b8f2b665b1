// How a piece is divided into bars. Times are in ticks from its start.
import ./length { ticks_per_beat }
import ./timing { has_bar_line }

pub type Beats = Int where 2 <= it <= 12

// `pickup` is the length of bar 0, and is 0 if there's no such bar.
pub data Meter { beats: Beats, pickup: Size } where pickup < beats * ticks_per_beat

// The number of the bar that this time falls in. A bar line belongs to the bar after it.
pub fn Meter.bar_at(self, time: Int) -> Int {
  (time - @pickup).floor_div(@beats * ticks_per_beat) + 1
}

// Whether a bar line stands at this time, if the piece lasts longer. None stands at its start.
pub fn Meter.is_bar_line(self, time: Int) -> Bool {
  claim result == has_bar_line(self, time)

  time > 0 and @next_bar_line(time - 1) == time
}

// The first bar line that's later than this time.
pub fn Meter.next_bar_line(self, time: Int) -> Int {
  claim result > time
  claim if time >= 0 { has_bar_line(self, result) }
  claim every between in time + 1..result { not has_bar_line(self, between) }

  @pickup + @bar_at(time) * @beats * ticks_per_beat
}

pub fn Meter.text(self) -> Text {
  if @pickup == 0 { "{@beats}" } else { "{@beats} pickup {length.text(@pickup)}" }
}
