# Notes

## Open questions
None.

## Rules that must always hold
1. The melody is the one I submitted, moved only by the shift of key that I agreed to.
2. Every added note belongs to its chord, and nobody gets a note or a leap that I said they can't sing.
3. Parts never cross.
4. No two parts move in a parallel that I forbade.
5. A note that I pinned is the note that's sung.
6. I'm told "impossible" only if it is, and the chord that's named is the first that can't be reached.
7. A line that's refused changes nothing, and no other director can change my piece.
8. A voice that joins never reorders the others or moves a pin, and after `ARRANGE` it never takes
   the melody.
9. I'm told whenever a command allows a parallel that I forbade, or takes a `LEAP` off a voice that's
   still singing.
10. The melody has the rhythm that I submitted. Every section's line is just as long, with its rests
    and bar lines at the same moments.
11. No lower part moves at a held chord. A held note keeps every rule at each chord that it lasts through.
12. Lengths, rests and bars never change which notes are chosen.
13. A dialogue with no lengths, rests, `METER`, `HOLD`, `UNHOLD` or `PARTS` sees nothing of them in any
    reply but `HELP`'s, not even in a refusal.
14. Every section sings the number of verses that I asked for. Its verses are all the same, and have the
    notes that the table shows.
15. With one verse, every command but `VERSES` and `HELP` is answered as if there were no verses.
16. `METER` leaves every note as it was, and is never refused for having too many choices.

## Other rules
- The director tries a key, sees what it would give, and then agrees to it. The server never changes
  the key by itself. Pins move with the key, so that a pinned third stays a third. Ranges don't.
- The melody has to fit the top voice's range. A chord whose melody note doesn't fit is unreachable.
- A unison isn't a crossing. Nor is moving past the note that a neighbor has just left.
- A piece never settles for less than the best parts. If they take too long to find, it's refused.
- Two parts are parallel if both move the same way and keep the same kind of interval, whether or not
  they're neighbors. Extra octaves are ignored, so unisons count as octaves. Major and minor count as
  one kind. Intervals go by sound, and not by spelling. Held notes and contrary motion aren't parallel.
- Every melody note is a numbered chord, even if it only keeps the chord before it. It needn't belong
  to that chord.
- `HOLD passing` compares chords' names as they're written, so `G` isn't `G/B`, and `F#` isn't `Gb`.
  Whether the melody's note is in the chord goes by sound.
- `UNHOLD` takes only numbers. They're judged by the holds before the line, so `UNHOLD 3 3` frees chord 3.
- A hold is accepted when there's no lower part yet.
- The table spells a held note as each chord does, so `G#3` may be followed by `~Ab3`.
- A length that's printed needn't be one that can be typed. A hold or a bar line can give `=20` or `=5/24`.
- Rests at the start count toward the pickup, or the first bar.
- The move from a verse's last chord to the next one's first has to keep the rules, even for the
  melody, and even across a rest. Its size doesn't count toward which parts are best.
- The note after a slash belongs to the chord. The lowest part is steered to it, but it takes a pin
  to insist. If it's from outside the chord, as in `F/G`, the steering is just as firm when the melody
  has it too. If it's in the chord, as in `C/E`, doubling the melody's note counts as any doubling does.
- A pin that can't be sung, even one outside its chord, is kept and makes the piece impossible.
- `VOICE` for a name that's known keeps its place and its pins, and replaces its range and leap. A
  `LEAP` on the top voice applies to the melody.
- `Now allowed` names intervals from seconds up to octaves. A wider `LEAP` gets no such line, and nor
  does a voice that's dropped, or comes back after that.
- Forbidden parallels stay until the next `FORBID`. `CLEAR` empties only the melody and its rhythm.
- `DROP` removes that voice's pins, and no others. After `ARRANGE`, the voice with the melody can't
  be dropped.
- While a key is being tried, only `AGREE`, `ARRANGE`, `KEY`, `HELP` and `QUIT` are accepted. A key
  can be agreed even if the piece is impossible in it.
- A new key is spelled to give the melody and its chords' notes the fewest sharps and flats, with
  flats on a tie. A shift by whole octaves keeps the director's spelling.
- Commands and voices' names ignore case, but notes, chords and `R` don't. Blank lines get no reply.
- A line that isn't a command is refused without closing the connection, so a slip doesn't lose the piece.
