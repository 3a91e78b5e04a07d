# Chiptune Jam Hub

A broker that copies live notes from keyboards to sound boxes with very few voices. It chooses which notes each box plays, and never leaves one stuck.

    stet build
    tmp/main --listen 127.0.0.1:9000

To jam across a network, listen on `0.0.0.0:9000`. There's no sign-in, so use a network that you trust.

With the hub running, try this in bash. A two-voice box subscribes, and a keyboard plays C, E and G and then disconnects.

    exec 3<>/dev/tcp/127.0.0.1/9000 4<>/dev/tcp/127.0.0.1/9000
    printf '\x07B\xff\xff\x00\x7f\x02\x00' >&3; head -c 2 <&3 >/dev/null
    printf '\x01K\x04N\x00\x3c\x64\x04N\x00\x40\x64\x04N\x00\x43\x64' >&4; head -c 2 <&4 >/dev/null
    exec 4>&-; head -c 27 <&3 | od -An -tx1 -w27; exec 3>&-

The box starts C and E, gives E's voice to G, and is then told to release both:

    04 4e 00 3c 64 04 4e 01 40 64 03 52 01 40 04 4e 01 43 64 03 52 00 3c 03 52 01 43

## What a box plays
- **Folding.** A note outside the box's range moves into it by as few octaves as it takes. Notes that land on one pitch share a voice, which sounds while any of them is held.
- **Choosing.** At each new note the box keeps the melody, then the bass, then the newest of the rest. The melody is the highest key that's down, or if none is, the highest note that a pedal holds. The bass is the lowest note held by a key or a pedal. Both go by the pitch that was played, before folding.
- **Releasing.** A release frees a voice only if nobody holds its pitch any more. The best note that's waiting then gets it.
- **Arpeggios.** If the box asks, and there are more pitches than voices, all the voices but one keep the best notes. The other notes take turns on the last, from low to high.

## Protocol
A frame is one byte that gives the size of its body, and then the body: an ASCII letter and one byte for each field. A lone zero byte is a heartbeat. Parts are 0 to 15, pitches 0 to 127 and velocities 1 to 127, as in MIDI.

| A client sends | Meaning |
|-|-|
| `K` | As its first frame: it's a keyboard. |
| `B` parts (two bytes), low, high, voices, step | As its first frame: it's a box. Bit n of the big-endian `parts` selects part n. The range includes `low` and `high`. It has 1 to 255 voices. Each note of an arpeggio lasts `step` ms, or 0 asks for no arpeggios. |
| `N` part, pitch, velocity | A keyboard starts a note. With a velocity of 0 it's a release. |
| `R` part, pitch | A keyboard releases a note. |
| `P` part, position | Its sustain pedal for that part goes down (1) or up (0). |

| The hub sends | Meaning |
|-|-|
| `W` | Welcome. |
| `N` voice, pitch, velocity | Start this pitch on a voice that's silent. Voices count from 0. |
| `R` voice, pitch | Release that voice. |
| `A` voice, pitch, velocity | The pitch on that voice was struck again. Restart its envelope, or ignore this. |
| `X` reason | Goodbye: 1 bad frame, 2 the hub is full, 3 silent for too long, 4 shutting down, 5 too many notes held. |

**A keyboard has to send something at least every 5 seconds,** so send a heartbeat each second. Otherwise it's disconnected and its notes are released.

**A box has to silence itself if its connection breaks,** since the hub can't reach it then. The hub sends it something at least once a second, so a few seconds of nothing also mean a broken link. A box needn't send anything after `B`, and may send only heartbeats. Before any goodbye, the hub releases the box's notes.

The hub takes 256 connections, of which 32 may be keyboards, and each keyboard may hold 256 notes. On loopback, with 7 keyboards and 13 boxes, a note took under 0.1 ms to reach a box. At all the limits it took about 7 ms, or 0.3 s with every keyboard sending flat out, in 36 MB of memory.

## What's proved
These hold for every input to the code that keeps the notes and chooses a box's commands, whenever it returns.
- A box that obeys its commands never has more sounding notes than voices. No command starts a busy voice, or names a voice that the box doesn't have.
- Once a box has caught up with the jam, each pitch that it sounds or has in its arpeggio is a note that somebody holds on one of its parts, moved into its range by the fewest octaves.
- No note is held once its key and its pedal are both up, or once its player has left. Nothing that one player does changes which notes another holds.
- If nobody has struck a key, catching up leaves each pitch that anybody still holds on its voice. So a release, a pedal or a disconnect never silences it.
- When the latest thing played is a new note that the box can play, the melody then sounds, and with two voices so does the bass. A box that asks for arpeggios needs one more voice for each.

## What's only tested
- That frames are read and written correctly, that every way of disconnecting makes a player leave, and that every box does catch up, even after it has stalled, without holding up the others. These run the real server on a simulated network, and test/run.stet runs it at its limits on real sockets.
- That the pedal sustains notes, the order of the notes after the melody and the bass, that no voice is left idle, and that an arpeggio reaches every pitch. Random jams are compared with a separate model for these.
- New attacks, velocities, and the timing of arpeggios and heartbeats.
