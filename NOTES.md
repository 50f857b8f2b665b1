# Notes

## Open questions
- **What is an "agreed" shift of key?** Here the director proposes one, sees what it would give, and
  then agrees to it. The server never changes the key by itself.
- **Do pins move with the key?** Here they do, so that a pinned third stays a third. Ranges don't.
- **Must the melody fit the top voice's range?** The spec only says so of added notes. Here it must,
  since every part has to be singable. A chord whose melody note doesn't fit is unreachable.
- **Is a unison a crossing?** Here it isn't. Nor is moving past the note that a neighbor has just left.

## Rules that must always hold
1. The melody is the one I submitted, moved only by the shift of key that I agreed to.
2. Every added note belongs to its chord, and nobody gets a note or a leap that I said they can't sing.
3. Parts never cross.
4. No two parts move in a parallel that I forbade.
5. A note that I pinned is the note that's sung.
6. I'm told "impossible" only if it is, and the chord that's named is the first that can't be reached.
7. A line that's refused changes nothing, and no other director can change my piece.
