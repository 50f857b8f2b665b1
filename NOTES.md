# Notes

## Open question
With more searches than processors, should an extra one wait for a processor of its own? Today it starts
at once, and may begin again when one comes free, so it can use more than `--search-time`. Waiting would
keep it to the limit, but a short command could then be stuck behind other directors' long ones.

## Rules that must always hold
1. The melody is the one I submitted, with its rhythm, moved only by the shift of key that I agreed to.
2. Every added note belongs to its chord, and nobody gets a note or a leap that I said they can't sing.
3. Parts never cross.
4. No two parts move in a parallel that I forbade.
5. A note that I pinned is the note that's sung.
6. No lower part moves at a held chord. A held note keeps every rule at each chord that it lasts through.
7. I'm told "impossible" only if it is, and the chord that's named is the first that can't be reached.
8. A line that's refused changes nothing, and no other director can change my piece.
9. A voice that joins never reorders the others or moves a pin, and after `ARRANGE` it never takes
   the melody.
10. I'm told whenever a command allows a parallel that I forbade, or takes a `LEAP` off a voice that's
    still singing.
11. Every section's line is just as long as the melody's, with its rests and bar lines at the same moments.
12. Lengths, rests and bars never change which notes are chosen, so `METER` is never refused for having
    too many choices.
13. Every section sings the number of verses that I asked for. Its verses are all the same, and have the
    notes that the table shows.
14. A command does its search once, and never uses much more processor time than `--search-time`, except
    in the two cases that README.md gives with that limit.

## Other rules
- A chord is unreachable if its melody note is outside the top voice's range, or if it has a pin that
  isn't one of its notes. Such a pin is shown by its pitch's commonest name, so `Db4` becomes `C#4`.
- A `LEAP` on the top voice applies to the melody. After `ARRANGE`, that voice can't be dropped.
- A unison isn't a crossing. Nor is moving past the note that a neighbor has just left.
- Two parts are parallel if both move the same way and keep the same kind of interval, whether or not
  they're neighbors. Extra octaves are ignored, so unisons count as octaves. Major and minor count as
  one kind. Intervals go by sound, and not by spelling. Held notes and contrary motion aren't parallel.
- Every melody note is a numbered chord, even if it only keeps the chord before it. It needn't belong
  to that chord.
- The note after a slash belongs to the chord. The lowest part is steered to it, but it takes a pin
  to insist. If it's in the chord anyway, as in `C/E`, doubling the melody's note counts as any doubling does.
- The size of the move from one verse into the next doesn't count toward which parts are best.
- `HOLD passing` compares chords' names as they're written, so `G` isn't `G/B`, and `F#` isn't `Gb`.
  Whether the melody's note is in the chord goes by sound.
- `UNHOLD`'s numbers are judged by the holds before the line, so `UNHOLD 3 3` frees chord 3.
- A hold is accepted when there's no lower part yet.
- The table spells a held note as each chord does, so `G#3` may be followed by `~Ab3`.
- A length that's printed needn't be one that can be typed. A hold or a bar line can give `=20` or `=5/24`.
- Rests at the start count toward the pickup, or the first bar.
- `Now allowed` names intervals from seconds up to octaves. A wider `LEAP` gets no such line, and nor
  does a voice that's dropped, or comes back after that.
- While a key is being tried, only `AGREE`, `ARRANGE`, `KEY`, `HELP` and `QUIT` are accepted. A key
  can be agreed even if the piece is impossible in it.
- A new key is spelled to give the melody and its chords' notes the fewest sharps and flats, with
  flats on a tie. A shift by whole octaves keeps the director's spelling.
- A voice's name is up to 24 letters from a to z, digits and hyphens.
- Commands and voices' names ignore case, but notes, chords and `R` don't. Blank lines get no reply.
- A line that isn't a command is refused without closing the connection, so a slip doesn't lose the piece.
