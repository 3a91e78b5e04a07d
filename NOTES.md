# Notes

## Open questions about the spec
None.

## Rules that must always hold
1. My box never has more sounding notes than it has voices.
2. Every note that starts on my box is eventually released, even if its player disconnects.
3. Another player's release never silences a pitch that I'm holding. On a `V` box, a release, a pedal or a disconnect may move a heard note that's still held to another voice, but never silences it.
4. My box only plays notes that somebody holds on its parts, in its range, and at most moved by whole octaves.
5. When my `B` box runs short of voices, it keeps the melody and then the bass. After a new note, my `V` box's first melody voice sounds the melody of the notes that it can play, whatever is played on other parts.
6. A slow or broken client doesn't hold up anybody else's music.
7. Each voice of my `V` box plays only notes held on its own parts, in its own range, and is never silent while a note that it can play goes unheard.
8. My shift never changes anybody else's notes, or mine on another part.
9. A keyboard that never sends `T` plays exactly as it would if there were no `T`, and no slower.
10. However little memory the hub has, every note of a player who has gone is released, and their seat is free.
11. Making room for my note never ends a note whose key is down, or anybody else's note.
12. A keyboard never holds more than 256 notes.

## Other rules
- A part is one of 16 numbered channels, as in MIDI, and any player may play on any part.
- When keeping the melody would silence somebody else's note, that note wins. Only a new note, or an arpeggio's next step, silences a note that's still held.
- A note that no octave brings into a range is left out.
- Anyone who can reach the port may play or listen, and one hub is one jam.
- A note that only the pedal holds isn't the melody while any key is down, even a left-hand note or another player's bass. For a melody voice, only the notes that it's choosing from count.
- A box whose receive buffer stays full for 25 seconds is taken for dead, even in a quiet jam, since its machine acknowledges nothing new.
- Live boxes may take all 256 places, and leave none for a keyboard.
- There's no limit on the pace of gestures or arpeggios, though a great many of them delay everybody's notes, and that delay has no limit either.
- A box that joins in mid-chord starts with the notes that are held.
- Once a box's own receive buffer is full, the hub keeps only a few packets more for it. If it then falls about 128 changes behind, it skips to the present, and misses the notes that came and went. One that accepts no data for 5 seconds while the hub waits to write is disconnected, as is one that reads too slowly to empty its buffer in about that time.
- The hub reads at most 4 KB from a box in each tenth of a second. So a bad frame or a close that follows a flood of heartbeats is noticed late.
- To change its subscription, a box reconnects. A box that closes its sending side has left.
- A key that's struck twice needs only one release. Releasing a key that isn't down, or repeating a pedal's position, does nothing.
- A pedal holds only its own player's notes, on its own part. Those notes count toward the player's 256.
- A `T` doesn't move the notes that are already held. A release ends the note that its key started, whatever the shift is by then.
- A note that only the pedal holds doesn't end when its key is struck again under another shift. So a player can hold a bass note with the pedal, shift up, and play over it with the same keys.
- If a key that's still down is struck again under another shift, the new note replaces the old one, even under the pedal, so one release is still enough. But a strike that lands outside 0 to 127 changes nothing, and the old note lasts until that release.
- Two of a player's keys that are down on one pitch are two notes, and each needs its own release. A strike replaces any of that player's notes on its part and pitch that only the pedal holds.
- Notes that share a voice have the velocity of the newest, and a note that gets a voice back starts afresh.
- A note that's struck during an arpeggio doesn't restart the beat, and waits for its turn unless it earns a steady voice. A step that's missed altogether isn't made up.
- A client has 5 seconds to begin its first frame, which can't be a heartbeat, and 5 seconds to finish any frame that it has begun.
- A keyboard that vanishes before its system has acknowledged the welcome keeps its notes for about 12 seconds, and not 5.
- A harmony voice may take a note that the arpeggio voice is sounding. When harmony is decided, a note is unheard until a melody, bass or harmony voice has it.
- A harmony or arpeggio voice that keeps its pitch gets `A` for a new note that's heard on it, even if a melody or bass voice has that note too. Attacks and velocities go by every note that's heard.
- If two harmony voices have the same newest note, the lower-numbered one is taken first. A note that loses its harmony voice then looks for another, in its turn.
- An arpeggio voice that was silent starts on its lowest pitch. One that was holding a lone pitch moves on as soon as there are several. If its pitch ends or goes to another voice in mid-turn, the next one up has the rest of that turn.
- A frame that's too long is refused without waiting for the rest of it. Only a first frame that has the size and the letter of a `V` may be longer than a `B`.
