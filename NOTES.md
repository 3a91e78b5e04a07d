# Notes

## Open questions about the spec
- **What is a part?** Here it's one of 16 numbered channels, as in MIDI, and any player may play on any part. The spec could also mean named roles, such as "melody" and "bass". The hub finds those by pitch instead.
- **Which wins when keeping the melody would silence somebody else's note?** The other player's note does, since the spec says "never" of that and "where it can" of the melody. So only a new note, or an arpeggio's next step, takes a voice from a pitch that's still held.
- **What about a box whose range is under an octave?** A note that no octave brings into range is left out, because a wrong note is worse than a missing one.
- **Who may join?** The spec names no accounts, so anyone who can reach the port may play or listen, and one hub is one jam.
- **Is a note that only the pedal holds still the melody?** Not while any key is down. That lets a falling tune be heard, but a left-hand note, or another player's bass, takes the voice from a melody note that was left on the pedal. The alternative is the highest note of either kind.
- **Should a keyboard that holds too many notes be disconnected?** It is, at its 257th. One that doubles its notes on four parts gets there with 65 keys under the pedal. The hub could end its oldest pedaled note instead.
- **Should a box have to show that it's alive?** It needn't, so one that loses power in a quiet jam keeps its place until the system gives up on it, which on Linux takes about 15 minutes. Boxes can take all 256 places, and leave none for a keyboard. Replies from boxes would free those places, and would let the hub skip ahead for a slow box that has a large receive buffer.
- **Should there be a limit on a client's pace?** There's none on gestures or arpeggios, so a great many of them delay everybody's notes, as README.md measures.

## Rules that must always hold
1. My box never has more sounding notes than it has voices.
2. Every note that starts on my box is eventually released, even if its player disconnects.
3. Another player's release never silences a pitch that I'm holding.
4. My box only plays notes that somebody holds on its parts, in its range, and at most moved by whole octaves.
5. When my box runs short of voices, it keeps the melody and then the bass.
6. A slow or broken client doesn't hold up anybody else's music.

## Other rules
- A box that joins in mid-chord starts with the notes that are held.
- Once a box's own receive buffer is full, the hub keeps only a few packets more for it. If it then falls about 128 changes behind, it skips to the present, and misses the notes that came and went. One that accepts no data for 5 seconds while the hub waits to write is disconnected, as is one that reads too slowly to empty its buffer in about that time.
- The hub reads at most 4 KB from a box in each tenth of a second. So a bad frame or a close that follows a flood of heartbeats is noticed late.
- To change its subscription, a box reconnects. A box that closes its sending side has left.
- A key that's struck twice needs only one release. Releasing a key that isn't down, or repeating a pedal's position, does nothing.
- A pedal holds only its own player's notes, on its own part. Those notes count toward the player's 256.
- Notes that share a voice have the velocity of the newest, and a note that gets a voice back starts afresh.
- A note that's struck during an arpeggio doesn't restart the beat, and waits for its turn unless it earns a steady voice. A step that's missed altogether isn't made up.
- A client has 5 seconds to begin its first frame, which can't be a heartbeat, and 5 seconds to finish any frame that it has begun.
- A keyboard that vanishes before its system has acknowledged the welcome keeps its notes for about 12 seconds, and not 5.
