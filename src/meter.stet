// How a piece is divided into bars. Times are in ticks from its start.
import ./length { ticks_per_beat }

pub type Beats = Int where 2 <= it <= 12

// `pickup` is the length of bar 0, and is 0 if there's no such bar.
pub data Meter { beats: Beats, pickup: Size } where pickup < beats * ticks_per_beat

// The number of the bar that this time falls in. A bar line belongs to the bar after it.
pub fn Meter.bar_at(self, time: Int) -> Int {
  (time - @pickup).floor_div(@beats * ticks_per_beat) + 1
}

pub fn Meter.text(self) -> Text {
  if @pickup == 0 { "{@beats}" } else { "{@beats} pickup {length.text(@pickup)}" }
}
