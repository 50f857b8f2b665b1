# Harmony for Sunday's Singers

A TCP dialogue that arranges a melody and its chords for the choir that's actually there.

    stet build
    tmp/main --listen 127.0.0.1:7440

Connect with `nc 127.0.0.1 7440`, and send `HELP`.
