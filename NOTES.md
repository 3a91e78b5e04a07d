# Notes

## Open questions about the spec
None.

## Rules that must always hold
1. **Voice limit.** My box never has more sounding notes than it has voices.
2. **No stuck notes.** Every note that starts on my box is eventually released, even if its player disconnects. However little memory the hub has, a player who has gone loses every note, and their seat is free.
3. **Shared pitches.** Another player's release never silences a pitch that I'm holding. On a `V` box, a release, a pedal or a disconnect may move a heard note that's still held to another voice, but never silences it.
4. **Only held notes.** My box only plays notes that somebody holds on its parts, in its range, and at most moved by whole octaves. On a `V` box that goes for each voice's own parts and range, and no voice is silent while a note that it can play goes unheard.
5. **Melody first.** When my `B` box runs short of voices, it keeps the melody and then the bass. After a new note, my `V` box's first melody voice sounds the melody of the notes that it can play, whatever is played on other parts.
6. **No holdups.** A slow or broken client doesn't hold up anybody else's music.
7. **Own shifts.** My shift never changes anybody else's notes, or mine on another part. A note that ends to make room is the strike's doing, and not the shift's.
8. **Note limit.** A keyboard never holds more than 256 notes. Making room for my note never ends a note whose key is down, or anybody else's note.

## Other rules
### Keys and pedals
- Releasing a key that isn't down, or repeating a pedal's position, does nothing.
- Two of a player's keys that are down on one pitch are two notes, and each needs its own release.
- A note that only the pedal holds doesn't end when its key is struck again under another shift. So a player can hold a bass note with the pedal, shift up, and play over it with the same keys.

### What a box plays
- A box that joins in mid-chord starts with the notes that are held.
- When keeping the melody would silence somebody else's note, that note wins. Only a new note, or an arpeggio's next step, silences a note that's still held.
- Notes that share a voice have the velocity of the newest, and a note that gets a voice back starts afresh.
- A note that's struck during an arpeggio doesn't restart the beat, and waits for its turn unless it earns a steady voice. A step that's missed altogether isn't made up.

### What a `V` box's voices play
- A harmony voice may take a note that the arpeggio voice is sounding. When harmony is decided, a note is unheard until a melody, bass or harmony voice has it.
- A harmony or arpeggio voice that keeps its pitch gets `A` for a new note that's heard on it, even if a melody or bass voice has that note too. Attacks and velocities go by every note that's heard.
- If two harmony voices have the same newest note, the lower-numbered one is taken first. A note that loses its harmony voice then looks for another, in its turn.
- An arpeggio voice that was silent starts on its lowest pitch. One that was holding a lone pitch moves on as soon as there are several. If its pitch ends or goes to another voice in mid-turn, the next one up has the rest of that turn.

### Connections
- There's no limit on the pace of gestures or arpeggios.
- Live boxes may take all 256 places, and leave none for a keyboard.
- A client has 5 seconds to begin its first frame, which can't be a heartbeat, and 5 seconds to finish any frame that it has begun.
- A frame that's too long is refused without waiting for the rest of it. Only a first frame that has the size and the letter of a `V` may be longer than a `B`.
- A keyboard that vanishes before its system has acknowledged the welcome keeps its notes for about 12 seconds, and not 5.
- To change its subscription, a box reconnects. A box that closes its sending side has left.
- The hub reads at most 4 KB from a box in each tenth of a second. So a bad frame or a close that follows a flood of heartbeats is noticed late.
- Once a box's own receive buffer is full, the hub keeps only a few packets more for it. If it then falls about 128 changes behind, it skips to the present, and misses the notes that came and went.
- A box that accepts no data for 5 seconds while the hub waits to write is disconnected, as is one that reads too slowly to empty its buffer in about that time. One whose receive buffer stays full for 25 seconds is taken for dead, even in a quiet jam, since its machine acknowledges nothing new.
