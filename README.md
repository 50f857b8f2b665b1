# Harmony for Sunday's Singers

This is a server that arranges a melody and its chords for the choir that's actually there. You tell it
who is singing and what they can manage, and it writes the lower parts. Then you can pin the notes that
you prefer, or try another key, and it prints a line for each section.

To build the server and start it, run these in the project's folder:

    stet build
    tmp/main --listen 127.0.0.1:7440

Then connect with `nc 127.0.0.1 7440`, and type a command on each line. The server is for a trusted
network, and has no sign-in. Nothing is saved, so a piece lasts as long as its connection.

## A Sunday with no tenors, and one uncertain bass
Each example on this page is a new connection, from just after the server's greeting. What the director
types is marked with `>`.

    > VOICE soprano C4 E5
    OK soprano C4-E5
    > VOICE alto G3 C5
    OK soprano C4-E5, alto G3-C5
    > VOICE bass A2 A3 LEAP 5
    OK soprano C4-E5, alto G3-C5, bass A2-A3 leap 5
    > FORBID fifths octaves
    OK no parallel fifths or octaves
    > MELODY G4:G G4 F#4:D E4:Em D4:Bm G4:Em A4:D B4:G
    OK 8 notes, ending on B4:G
    > ARRANGE
               1   2   3    4   5   6   7    8
               G   G   D    Em  Bm  Em  D    G
      soprano  G4  G4  F#4  E4  D4  G4  A4   B4
      alto     B3  B3  A3   G3  B3  B3  D4   D4
      bass     G3  G3  D3   E3  B2  E3  F#3  G3
    OK arranged
    > PIN bass 5 D3
               1   2   3    4   5    6   7    8
               G   G   D    Em  Bm   Em  D    G
      soprano  G4  G4  F#4  E4  D4   G4  A4   B4
      alto     B3  B3  A3   B3  B3   B3  D4   D4
      bass     G3  G3  D3   G3  D3*  E3  F#3  G3
    OK arranged
    > PIN alto 4 E3
               1   2   3    4    5    6   7   8
               G   G   D    Em   Bm   Em  D   G
      soprano  G4  G4  F#4  E4   D4   G4  A4  B4
      alto     B3  B3  A3   E3*  .    .   .   .
      bass     G3  G3  D3   .    D3*  .   .   .
    IMPOSSIBLE at chord 4 (Em): the pin E3 in alto is out of range
    > UNPIN alto 4
               1   2   3    4   5    6   7    8
               G   G   D    Em  Bm   Em  D    G
      soprano  G4  G4  F#4  E4  D4   G4  A4   B4
      alto     B3  B3  A3   B3  B3   B3  D4   D4
      bass     G3  G3  D3   G3  D3*  E3  F#3  G3
    OK arranged
    > KEY +1
               1    2    3    4    5     6    7    8
               Ab   Ab   Eb   Fm   Cm    Fm   Eb   Ab
      soprano  Ab4  Ab4  G4   F4   Eb4   Ab4  Bb4  C5
      alto     C4   C4   Bb3  C4   C4    C4   Eb4  Eb4
      bass     Ab3  Ab3  Eb3  Ab3  Eb3*  F3   G3   Ab3
      Trying 1 semitone up. AGREE adopts it, and ARRANGE goes back.
    OK arranged
    > AGREE
               1    2    3    4    5     6    7    8
               Ab   Ab   Eb   Fm   Cm    Fm   Eb   Ab
      soprano  Ab4  Ab4  G4   F4   Eb4   Ab4  Bb4  C5
      alto     C4   C4   Bb3  C4   C4    C4   Eb4  Eb4
      bass     Ab3  Ab3  Eb3  Ab3  Eb3*  F3   G3   Ab3
    OK arranged
    > FINISH
      soprano: Ab4 Ab4 G4 F4 Eb4 Ab4 Bb4 C5
      alto: C4 C4 Bb3 C4 C4 C4 Eb4 Eb4
      bass: Ab3 Ab3 Eb3 Ab3 Eb3 F3 G3 Ab3
    OK finished

## Commands
Send one command on each line. A reply is any number of indented lines, and then one that begins with `OK`,
`IMPOSSIBLE` or `ERR`. After `ERR`, nothing has changed. After `IMPOSSIBLE`, your change stands, and
you can go on revising. The server says `BYE` if it's full or stopping, or you're silent for an hour.
If you close your sending side, whatever follows the last newline is answered as a line.

| Command | What it does |
|-|-|
| `VOICE name low high [LEAP semitones]` | Adds a voice where its range fits, or changes one. The top voice sings the melody. `LEAP` is the furthest that it can move at once. |
| `DROP name` | Does without a voice. |
| `FORBID interval ...` | Sets the forbidden parallels: any of `seconds thirds fourths tritones fifths sixths sevenths octaves`, or `none`, which is how you start. |
| `METER beats [PICKUP length]` | Sets 2 to 12 whole beats to a bar, or `none`, which is how you start. It outlasts `CLEAR`, and can be changed after `ARRANGE`. |
| `VERSES number` | Sets how many times the piece is sung, from 1, which is how you start, to 8. It outlasts `CLEAR`, and can be changed after `ARRANGE`. |
| `MELODY note:chord=length ...` | Adds to the melody. A note with no chord keeps the one before, and one with no length lasts a beat. `R` is a rest. |
| `CLEAR` | Starts the melody again, and leaves everything else as it was. |
| `ARRANGE` | Settles the melody, with its lengths and rests, and starts revision, where each change is arranged at once. Later, it shows the arrangement again. |
| `PIN name chord-number note` | Insists on a note in a lower part. |
| `UNPIN name chord-number` | Lets it be chosen again. |
| `HOLD chord-number ...` | Makes every lower part keep its note from the chord before, without singing it afresh. |
| `HOLD passing` | Holds wherever the melody's note is outside its chord, that chord has the same name as the one before, and no rest comes between. |
| `UNHOLD chord-number ...` | Frees those holds. |
| `KEY semitones` | Tries the piece this far from the key that you submitted. Pins move with it, and ranges don't. `ARRANGE` goes back. |
| `AGREE` | Adopts the key that was tried. |
| `PARTS` | Prints or refuses as `FINISH` would, but keeps the connection. Before `ARRANGE` it prints the melody alone, and needs no voices. |
| `FINISH` | Prints a line for each section, and closes the connection. |
| `HELP`, `QUIT` | Lists the commands, or leaves without the parts. |

A range's middle is exactly halfway between its lowest and highest notes. A voice with a new name goes
just above the first voice, counting from the top, whose middle is lower than its own, or last if
there's none. Before `ARRANGE` that may be the top, and it then has the melody. After `ARRANGE` the
count starts at the second voice, so the melody stays where it is. The other voices keep their order
and their pins. `VOICE` for a known name keeps its place, so to get any other order, declare a voice
and then change its range.

`VOICE` and `FORBID` replace what you said before. If that lifts a rule, the reply says so just before
its last line, with `Now allowed: any leap in bass` or `Now allowed: parallel thirds or fifths`.

Notes are written like `F#3` or `Bb2`, and middle C is `C4`. A chord is a root, then nothing or one of
`m dim aug sus2 sus4 6 m6 7 maj7 m7 m7b5 dim7 7sus4 add9`, and perhaps a bass, as in `G7/B`.

A piece can have 8 voices, 1,000 notes and 1,000 rests in a verse, and move two octaves either way. A
line can have 16 KB.

## Which pieces are too large
You always get the best parts or a refusal. A command that needs more than 30 seconds of processor time,
or about 256 MB, gets `ERR there are too many choices to search`. `--search-time 2m` allows longer.
`METER` searches for nothing, so it's answered at once, and is never refused in this way.

**In two cases a search may begin again,** and its first attempt then isn't counted toward the limit. It
gets the same notes, but can use up to about twice the processor time. Stet's runtime decides this.
- More searches are running than the machine has processors. The extra ones share a processor, and may
  begin again on one that comes free. Six searches on four processors, with 3 seconds each, used 19 to
  21 seconds in all.
- A search is within about 15 MB of the limit on memory, or the machine is so overloaded that its
  threads keep waiting several milliseconds for a turn.

Four voices take milliseconds. Eight voices in ordinary ranges, which means two in each of `C4 G5`,
`G3 C5`, `C3 G4` and `F2 C4`, usually take 1 to 6 seconds for a hymn of 60 notes. They take longest with
a high melody, seventh chords and forbidden parallels. A cadence or a short hold takes a second or two.
For eight voices under a high melody, these pieces are refused:

| The piece | Is refused from about | For lack of |
|-|-|-|
| Seventh chords, in ordinary ranges | 160 notes, or 100 if it's tight | time |
| Chords of five notes, such as `Dm7/G`, in ordinary ranges | 100 notes, or 35 if it's tight | time |
| The same, in ranges of two octaves | 100 notes, or 12 if it's tight | time |
| The same, in ranges of two and a half octaves or more | 1 or 2 notes | memory |
| One seventh chord, with `LEAP 0` in every lower voice | 100 notes, or 95 if it's tight | memory |

A piece is tight if a pin, a hold, a `LEAP` or a parallel forces a poor chord somewhere, or blocks the
way. That can make it several times slower. Plainer chords allow wider ranges, and a hold takes no more
memory for being long. A piece of over 100 notes takes longer for each note.

For example, with `FORBID fifths octaves` and a melody of seventh chords from `E5` to `G5`, 150 notes
took 27 seconds and 170 were refused. With 100 notes, one hold near the end took 29 seconds.

**Close to either limit, the answer can vary.** Time depends on the machine and its load, and memory is
measured loosely, so the same line may be accepted once and refused the next time. Whenever it's
accepted, it gets the same notes. Well inside the limits it's always accepted, unless the server is busy.

## Rhythm
A melody can have lengths, rests and bars, and the lower parts can hold a note while it moves.

    > VOICE soprano C4 G5
    OK soprano C4-G5
    > VOICE alto G3 C5
    OK soprano C4-G5, alto G3-C5
    > VOICE tenor C3 G4
    OK soprano C4-G5, alto G3-C5, tenor C3-G4
    > VOICE bass F2 C4
    OK soprano C4-G5, alto G3-C5, tenor C3-G4, bass F2-C4
    > FORBID fifths octaves
    OK no parallel fifths or octaves
    > METER 3 PICKUP 1
    OK meter 3 pickup 1
    > MELODY D4:G G4=2 B4=1/2 G4=1/2 B4:G7=2 A4 G4:C=2 E4 D4:G=2 R
    OK 9 notes, ending on D4:G
    > ARRANGE
               1   2   3   4   5   6   7   8   9
               G   G   G   G   G7  G7  C   C   G
      (bar)    0   1   1   1   2   2   3   3   4
      soprano  D4  G4  B4  G4  B4  A4  G4  E4  D4
      alto     B3  B3  B3  B3  D4  B3  C4  C4  B3
      tenor    D3  D3  D3  D3  F3  F3  E3  G3  G3
      bass     G2  G2  G2  G2  G2  G2  C3  C3  G2
    OK arranged
    > HOLD 4
               1   2   3   4    5   6   7   8   9
               G   G   G   G    G7  G7  C   C   G
      (bar)    0   1   1   1    2   2   3   3   4
      soprano  D4  G4  B4  G4   B4  A4  G4  E4  D4
      alto     B3  B3  B3  ~B3  D4  B3  C4  C4  B3
      tenor    D3  D3  D3  ~D3  F3  F3  E3  G3  G3
      bass     G2  G2  G2  ~G2  G2  G2  C3  C3  G2
    OK arranged
    > HOLD passing
               1   2   3   4    5   6    7   8   9
               G   G   G   G    G7  G7   C   C   G
      (bar)    0   1   1   1    2   2    3   3   4
      soprano  D4  G4  B4  G4   B4  A4   G4  E4  D4
      alto     B3  B3  B3  ~B3  B3  ~B3  C4  C4  B3
      tenor    D3  D3  D3  ~D3  F3  ~F3  E3  G3  G3
      bass     G2  G2  G2  ~G2  G2  ~G2  C3  C3  G2
    OK arranged
    > PARTS
      soprano: D4 | G4=2 B4=1/2 G4=1/2 | B4=2 A4 | G4=2 E4 | D4=2 R
      alto: B3 | B3=2 B3 | B3=3 | C4=2 C4 | B3=2 R
      tenor: D3 | D3=2 D3 | F3=3 | E3=2 G3 | G3=2 R
      bass: G2 | G2=2 G2 | G2=3 | C3=2 C3 | G2=2 R
    OK parts

**Lengths** are in beats. A length is a whole number, alone or over 2, 3, 4, 6 or 8. It's above 0 and
at most 16. Lengths, rests and bars never change which notes are chosen.

**A rest,** such as `R` or `R=3/2`, silences everyone. It has no chord or number. The chord before it
carries on after it, and leaps and parallels are judged across it. Rests alone aren't a melody.

**Bars** count from 1, and the last may be short. A pickup is bar 0, and has to be shorter than a bar.
The table's `(bar)` row gives the bar in which each note begins.

**Holds** are given after `ARRANGE`, and are marked in the table by a `~` before the note. They add up,
survive every other change, and bind voices that join later. You can't hold chord 1 or a chord just
after a rest, or free one that isn't held. A hold that can't be sung is kept, and makes the piece
impossible.

**The parts** give each length in lowest terms, and leave out `=1`. A held note is printed once, with
its whole length, and is spelled as at its start. A note or a rest is split at each bar line, `|`, and
every piece of a note but the last ends in `~`.

## Verses
A piece can be sung several times over, with the same notes in every verse.

    > VOICE s C4 G5
    OK s C4-G5
    > VOICE a G3 C5
    OK s C4-G5, a G3-C5
    > MELODY E4:C F4:F G4:C=2
    OK 3 notes, ending on G4:C
    > VERSES 3
    OK 3 verses
    > ARRANGE
         1   2   3
         C   F   C
      s  E4  F4  G4
      a  C4  A3  C4
    OK arranged
    > FINISH
      s: E4 F4 G4=2 || E4 F4 G4=2 || E4 F4 G4=2
      a: C4 A3 C4=2 || C4 A3 C4=2 || C4 A3 C4=2
    OK finished

The table shows one verse, and a pin or a hold applies in all of them. In the parts, each verse is
written as it would be alone, with its own pickup, and `||` stands between verses. Before `ARRANGE`,
`PARTS` prints the melody once.

**There's no break between verses,** so your leaps and forbidden parallels also apply from the last chord
back to the first, even for the melody, and even across a rest. If the notes for one verse keep those
rules there, they stay. Otherwise you get the best notes that do. If there are none, the table shows the
first verse, and the second can't begin:

    > VOICE s C4 G5 LEAP 2
    OK s C4-G5 leap 2
    > MELODY C4:C D4 E4
    OK 3 notes, ending on E4:C
    > VERSES 2
    OK 2 verses
    > ARRANGE
         1   2   3
         C   C   C
      s  C4  D4  E4
    IMPOSSIBLE at chord 1 (C): every way from chord 3 into the next verse has too wide a leap

Finding other notes takes a hymn up to about twice as long. For eight voices, a chant of three to five
chords usually takes under two seconds. If repeating it costs the bass its proper note at one end, it can
take 5 to 20, and with pins or more forbidden parallels it may rarely be refused.

## What's proved
`stet prove` proves what follows for every piece and every command.

These rules hold of the notes that are chosen, and src/promises.stet states them exactly:
- The top voice has the melody, every added note belongs to its chord, and every pinned note is sung.
  Nobody goes outside their range or their leap.
- No parts cross, and no two move in a forbidden parallel.
- No lower part moves at a held chord. A held note keeps all of these rules for as long as it lasts.
- In the printed parts, leaps and parallels keep the rules from each verse into the next too.
- A piece is impossible only if there's no way to keep these rules with the same notes in every verse.
  The chord that's named is the first that can't be reached, or chord 1 if the piece can be sung once
  but can't be repeated. An impossible piece has no parts, and can't be finished.

These rules hold of what each command does, and src/edits.stet states them exactly:
- `MELODY` adds just its phrase, `CLEAR` empties the melody, and no other command changes its notes,
  chords, lengths or rests. Both are refused after `ARRANGE`, and from then on the same voice has the melody.
- The meter is that of the last `METER`, and the number of verses is that of the last `VERSES`, or else 1.
- After `ARRANGE`, `METER` leaves every note as it was. It never goes through the ways to sing a chord.
- `HOLD` adds just the chords that it names, or the passing ones, and `UNHOLD` frees just those that it
  names. No other revision changes the holds. Chord 1 is never held, and nor is one just after a rest.
- Only `AGREE` changes the key, and only to the one that was tried. The melody, chords and pins move
  with it, and the rest of what you asked for stays as it was.
- A pin stays until you pin or unpin that voice at that chord, or drop that voice.
- The forbidden parallels are those of the last `FORBID`. A voice's range and leap are those of its
  last `VOICE`.
- A new voice goes where its range fits, by the rule above. The others keep their order.
- A command that isn't valid at that stage is refused. A valid one is accepted, if its work finishes.
- A line that's refused changes nothing, whether it couldn't be understood, wasn't valid or ran into
  a limit on time or memory. For a line that's too long, this is only tested.

These rules hold of what's printed, and src/timing.stet states the ones about rhythm:
- `FINISH`, or `PARTS` after `ARRANGE`, gives each section a line with all of its notes, in order. It has
  as many verses as you asked for, all written the same, with `||` between.
- In each verse, the melody's line has the rhythm that was submitted. Every other line is just as long,
  has the same rests, and begins a note whenever the melody does, except at a held chord.
- Each verse has all of the meter's bar lines, and no others. Only a note that's split by one is tied.
- The verdict on a piece is `OK arranged` if it can be sung to the end of the last verse. Otherwise it's
  `IMPOSSIBLE`, with the number of the first unreachable chord. That this verdict is the one printed
  under the piece's table is only tested.
- A command that allows a forbidden parallel, or takes the `LEAP` off a voice that's still singing,
  gets a `Now allowed` line for it. Which voice or intervals it names, where it stands, and that no
  other reply has one are only tested.

All of these proofs have the same limits:
- **They don't promise an answer.** A piece that can be sung may still get `ERR`, if its search runs out
  of time or memory, or the server is busy or has a bug. For eight voices in wide ranges, even a short one can.
- They cover working out a command. Reading it, keeping its result for the next command and sending its
  reply are only tested.
- They cover the notes in the parts. That the table shows the same notes is only tested.
- They take as given which notes a chord has, which interval two notes make, and how a note or a length
  is written.

## What's checked as it runs
- The name that's chosen for a note matches its pitch. The octave that's printed is only tested.
- Each command's time and memory are limited.

## What's only tested
`stet test --scripts` runs the tests. They check the following, which no proof covers:
- The arrangement is the best by the costs in src/taste.stet, which favor small steps, whole chords and
  a firm bass. Small pieces are compared with every arrangement, and pieces of up to 32 chords with a
  plain search, both with and without the shortcuts that a piece of up to 100 notes gets.
- The lowest part is steered to a slash note from outside the chord, whatever the melody has.
- Lengths, rests and bars never change which notes are chosen, and verses change them only if they
  couldn't be repeated.
- Each chord has the right notes, every two pitches make the right interval, and a spelled note reads
  back as its pitch.
- Commands are read as they're written, including a last one with no newline.
- Lengths are read and written correctly, and so is the line that `PARTS` prints before `ARRANGE`.
- The table is right, with its bars' numbers, its marks for holds, its chords' names and a new key's
  sharps or flats. So are the words that say why a chord is unreachable.
- Short pieces for eight voices are accepted, and `METER` is quick.
- Directors don't affect each other's pieces, a pause of under an hour loses nothing, and the limits on
  time and memory work. A search keeps to its time while another director floods the server with lines.
- A director is told when the server is full, or is too short of memory for their search. The second is
  tested from the runtime's report of the stop, and not by using the memory up.
- The examples on this page get the replies that are shown.

## Where to read the code
src/talk.stet handles a connection, and src/session.stet carries out its commands. src/search.stet
chooses the notes, and its comment names the rest of the search. NOTES.md has the rules that must always
hold, and the smaller ones that this page leaves out.

src/dialogues/ has examples of each subject's rules, and src/main.tests has those that need a network.
src/director.tests is a model of the dialogue that calls none of the server's code. After each of a run
of random commands, it reads the table and the parts back, and checks them against all that was asked
for. Three such directors also talk to a simulated server at once. src/arrangement.tests compares the
notes with those of slower searches.

The scripts in test/ talk to the built server. test/run.stet gives it the largest piece, with and without
rhythm, for one verse and for eight, and reads all of its parts. It also times hymns for eight voices.
test/divided.stet and test/drawn.stet give it short cadences, holds and chants for eight voices, some
from several directors at once. test/long.stet checks which tables three long pieces get, and
test/interrupted.stet measures the processor time of a search that's refused. slow/usual_time.stet times
those three pieces, and is run by hand, as its comment says.
