# Chiptune Jam Hub

A broker that copies live notes from keyboards to sound boxes with very few voices. It chooses which notes each box plays, and never leaves one stuck.

    stet build
    tmp/main --listen 127.0.0.1:9000

To jam across a network, listen on `0.0.0.0:9000`. There's no sign-in, so use a network that you trust. Stop the hub with Ctrl-C, SIGTERM or SIGHUP, or by closing its terminal. Each releases every box's notes, and then says `X 4`. A hub that was started by `nohup` ignores SIGHUP, and outlives its terminal.

**The hub needs 64 MB of memory,** which leaves room for its largest jam, of about 40 MB. With less it refuses to start, says how much it needs, and exits with 2. It goes by `STET_MEMORY`, as in `STET_MEMORY=64M`, or else by its container's limit or the machine's memory. A container also counts the system's memory for sockets, so give one 96 MB, and set `STET_MEMORY=64M`.

With the hub running, try this in bash. A two-voice box subscribes, and a keyboard plays C, E and G and then disconnects.

    exec 3<>/dev/tcp/127.0.0.1/9000 4<>/dev/tcp/127.0.0.1/9000
    printf '\x07B\xff\xff\x00\x7f\x02\x00' >&3; head -c 2 <&3 >/dev/null
    printf '\x01K\x04N\x00\x3c\x64\x04N\x00\x40\x64\x04N\x00\x43\x64' >&4; head -c 2 <&4 >/dev/null
    exec 4>&-; head -c 27 <&3 | od -An -tx1 -w27; exec 3>&-

The box starts C and E, gives E's voice to G, and is then told to release both:

    04 4e 00 3c 64 04 4e 01 40 64 03 52 01 40 04 4e 01 43 64 03 52 00 3c 03 52 01 43

A box with unlike voices can describe each one. This one has a melody voice for pitches 72 to 96, a harmony voice for 48 to 96 and a bass voice for 24 to 47. The keyboard plays 36, 64 and 100.

    exec 3<>/dev/tcp/127.0.0.1/9000 4<>/dev/tcp/127.0.0.1/9000
    printf '\x11V\x00\x00\x00\x01\x48\x60\x02\x00\x01\x30\x60\x01\x00\x01\x18\x2f' >&3; head -c 2 <&3 >/dev/null
    printf '\x01K\x04N\x00\x24\x64\x04N\x00\x40\x64\x04N\x00\x64\x64' >&4; head -c 2 <&4 >/dev/null
    exec 4>&-; head -c 27 <&3 | od -An -tx1 -w27; exec 3>&-

The bass starts 36, the harmony 64 and the melody 88, which is 100 folded down. Then all three are released:

    04 4e 02 24 64 04 4e 01 40 64 04 4e 00 58 64 03 52 00 58 03 52 01 40 03 52 02 24

## What a `B` box plays
- **Folding.** A note outside the box's range moves into it by as few octaves as it takes. Notes that land on one pitch share a voice, which sounds while any of them is held.
- **Choosing.** At each new note the box keeps the melody, then the bass, then the newest of the rest. The melody is the highest key that's down, or if none is, the highest note that a pedal holds. The bass is the lowest note held by a key or a pedal. Both go by the pitch that was played, after any shift and before folding.
- **Releasing.** A release frees a voice only if nobody holds its pitch any more. The best note that's waiting then gets it.
- **Arpeggios.** If the box asks, and there are more pitches than voices, all the voices but one keep the best notes. The other notes take turns on the last, from low to high.

## What a `V` box plays
Each voice plays notes on its own parts, folded into its own range. But a melody voice can't play a note below its range if another voice has that part and fits the note with fewer octaves. Nor can a bass voice play such a note above its range. So ranges can split a keyboard.

A held note is *heard* on a voice that can play it and is sounding the pitch where it lands. Two voices may sound one pitch. A *new note* is one just struck that some voice can play. At each change, the hub decides in this order:
1. **Melody and bass.** Such a voice keeps its pitch while a note is heard on it, unless there's a new note, when they all choose afresh. Melody voices choose first and then bass voices, each by number. Each takes the melody or the bass, as defined above, of the notes that it can play and that aren't heard on another melody or bass voice.
2. **Harmony.** These voices count only the notes that aren't heard on melody or bass voices. Each keeps its pitch while one of those is heard on it. Then, newest first, each of the rest takes the lowest-numbered silent harmony voice that can play it. If there's none, and there's a new note, it takes the one of those that can play it whose newest note is oldest, if that's older than itself.
3. **Arpeggio.** This voice has the notes that it can play and that no other voice has. It holds a lone pitch steadily, and several take turns from low to high.

The box gets only the difference: the releases in voice order, and then the starts and `A`s in voice order. A voice that keeps its pitch gets `A` if a new note is heard on it. Its velocity is that of the newest note heard on it.

## Protocol
A frame is one byte that gives the size of its body, and then the body: an ASCII letter and one byte for each field. A lone zero byte is a heartbeat. Parts are 0 to 15, pitches 0 to 127 and velocities 1 to 127, as in MIDI.

| A client sends | Meaning |
|-|-|
| `K` | As its first frame: it's a keyboard. |
| `B` parts (two bytes), low, high, voices, step | As its first frame: it's a box. Bit n of the big-endian `parts` selects part n. The range includes `low` and `high`. It has 1 to 255 voices. Each note of an arpeggio lasts `step` ms, or 0 asks for no arpeggios. |
| `V` step, and then for each voice: job, parts (two bytes), low, high | As its first frame: it's a box that describes each of its 1 to 16 voices. The jobs are 0 melody, 1 bass, 2 harmony and 3 arpeggio. At most one voice has job 3, and `step` is 0 exactly when none has. The other fields are as in `B`. |
| `N` part, pitch, velocity | A keyboard starts a note. With a velocity of 0 it's a release. |
| `R` part, pitch | A keyboard releases a note. |
| `P` part, position | Its sustain pedal for that part goes down (1) or up (0). |
| `T` part, shift | From now on, a key that it strikes on that part plays the key's number plus `shift` minus 64. So 66 is two semitones up, and 52 is an octave down. The shift is 16 to 112, and replaces the part's last one. Every part begins at 64. |

| The hub sends | Meaning |
|-|-|
| `W` | Welcome. |
| `N` voice, pitch, velocity | Start this pitch on a voice that's silent. Voices count from 0. |
| `R` voice, pitch | Release that voice. |
| `A` voice, pitch, velocity | The pitch on that voice was struck again. Restart its envelope, or ignore this. |
| `X` reason | Goodbye: 1 bad frame, 2 the hub is full, 3 silent for too long, 4 shutting down, 5 too many keys down. |

**A keyboard that transposes goes on sending its own key numbers** in `N` and `R`, and boxes go by the shifted pitch for everything. A `T` gets no reply, and doesn't move the notes that are already held. A strike that would land outside 0 to 127 plays nothing, and doesn't count toward the keyboard's 256 notes.

**A keyboard holds at most 256 notes.** A strike that would be its 257th still plays, and ends one note to make room: of that keyboard's notes that only a pedal holds, on any part, the one that was struck longest ago. Boxes see both as one change. A strike that replaces a note needs no room. Only a keyboard whose 256 notes all have their keys down gets `X 5`.

**A keyboard has to send something at least every 5 seconds,** so send a heartbeat each second. Otherwise it's disconnected and its notes are released.

**A box has to silence itself if its connection breaks,** since the hub can't reach it then. The hub sends it something at least once a second, so a few seconds of nothing also mean a broken link. A box needn't send anything after `B` or `V`, and may send only heartbeats. Before any goodbye, the hub releases the box's notes.

**A box that loses power loses its place within 30 seconds.** The hub gives up on a box whose machine has acknowledged nothing for 25 seconds, so in a quiet jam a dropout of 10 seconds costs it nothing. That relies on Linux's `TCP_USER_TIMEOUT`.

**A slow box should keep its receive buffer small,** a kilobyte or two. When it can't keep up, the hub skips notes to bring it back to the present, but can't take back what the box has already received.

The hub takes 256 connections, of which 32 may be keyboards, and each keyboard may hold 256 notes.

## How late a note can be
**There's no worst delay. Beyond some load the hub falls behind, and the delay keeps growing for as long as that load lasts.** That can happen at a human pace, and within the limits above, since one core works out every box's notes again at each gesture. So the load grows with the pace of gestures, the notes that are held, and the number of boxes and their voices.

These two jams were measured on loopback. Each keyboard held 24 notes and played 10 a second, and each box was a `V` box of 16 voices.

| Keyboards | Boxes | Delay of a playing keyboard's notes |
|-|-|-|
| 8 | 30 | **It keeps up.** They took about 1 ms, and at most 4 ms, through a whole minute. |
| 31 | 223 | **It doesn't.** A note struck 4 seconds in was 17 seconds late, one at 16 seconds was 44 late, and one at 30 seconds was 83 late. |

Releases are just as late. A hub that's stopped while it's far behind may run out of time to release every box, which then has to silence itself.

A lone note in an otherwise still jam is quick. It took under 0.1 ms with 7 keyboards and 13 boxes. At all the limits it took about 7 ms, or 15 ms with `V` boxes of 16 voices. With 220 boxes of 127 voices, each in a 1 ms arpeggio, it took about 40 ms.

## What's proved
Each of these holds for every input to the code that it's about, whenever that code returns. Apart from the 256 notes, the claims take their limits from the code, so the numbers themselves, such as 32 keyboards and shifts of 16 to 112, are only tested.

**Frames**
- Each frame that the hub accepts is read whole, and means what the table above says. The parser accepts every frame in that table, and no other.
- A box's `N`, `R` and `A` commands are encoded as the table says.

**Held notes**
- A start or a release changes only that player's own notes, and only on that part, unless a start has to make room.
- A start plays its key moved by its part's shift. If that's outside 0 to 127, it changes nothing and isn't refused.
- A start replaces its key's note if that key is still down, even under the pedal. It also replaces any note at its own pitch that only the pedal holds.
- No player holds more than 256 notes. If a start replaces none of its player's 256, it ends the oldest of them that only a pedal holds. A start ends no note but these, so making room never ends one whose key is down, or anybody else's.
- A start is refused just when it needs that room and all 256 keys are down, and then it changes nothing.
- A release lifts the note that its key started, whatever the shift is by then, and lifts no other.
- A pedal moves only when its own player moves it or leaves. While it's down it keeps their released notes on its part, until a start replaces one or needs its room. Lifting it ends just those notes.
- No note is held once its key and its pedal are both up, or once its player has left. Nothing that one player does changes which notes another holds.

**Keyboards and boxes**
- A keyboard gets a player number that no other has, unless 32 have joined. Its connection plays only as that player, and that player leaves when the hub ends the connection.
- Each gesture that's played is the one that the keyboard last sent, and a box gets the subscription that it asked for.
- A part's shift is that of the latest `T` that its own keyboard sent for that part, or 64 if there's been none.
- The hub keeps the jam's recent changes in order. A box that asks for the next one gets it, or skips to the present if it's new or over 129 changes behind. A box waits for more only after it has been told that there are none left.

**What a `B` box plays.** A *new note* here is one that the box can play, that's still held, and that was struck since the box last caught up. To a box that has just joined, all of its held notes are new.
- A box that obeys its commands never has more sounding notes than voices. No command starts a busy voice, or names a voice that the box doesn't have.
- Once a box has caught up with the jam, each pitch that it sounds or has in its arpeggio is a note that somebody holds on one of its parts, moved into its range by the fewest octaves. No voice is then silent while such a note waits.
- If there's no new note, catching up leaves each pitch that anybody still holds on its voice, and sends no release for it. So a release, a pedal, a disconnect or a strike that the box can't play never silences it, though an arpeggio's next step may. Free voices go to the waiting notes in order: the melody, the bass, and then the newest.
- If there is a new note, the melody then sounds, and with two voices so does the bass. A box that asks for arpeggios needs one more voice for each.
- After an arpeggio's step no voice is silent. The melody sounds if the box has two voices, and the bass too if it has three. Of the pitches that take turns, the next one up sounds, or the lowest after the highest.
- Choosing a box's commands never panics.

**What a `V` box plays.** A *new note* is as for a `B` box, and has to be one that some voice can play.
- Each voice can play just the notes that the rule above gives it. Giving way loses no note: if one fits a voice that has its part, some voice can play it.
- A box that obeys its commands never has more sounding notes than voices. No command starts a busy voice, or names a voice that the box doesn't have.
- Once a box has caught up with the jam, each voice sounds only a note that somebody holds and that it can play. No voice is then silent while a note that it can play goes unheard.
- If there is a new note, the first melody voice then sounds the melody of the notes that it can play.
- If there's no new note, each note that was heard and is still held is heard afterward, on the same voice or another. So a release, a pedal or a disconnect never silences it, though an arpeggio's next step may.
- The arpeggio voice has just the notes that it can play and that no other voice has. A step changes no other voice, and goes to the next pitch up, or to the lowest after the highest.
- Choosing a box's commands never panics.

## What's only tested
The proofs stop at the socket and the clock. These are tested on a simulated network, and test/run.stet runs the hub at its limits on real sockets.
- That the hub notices each way of disconnecting or falling silent, and plays each gesture that it has read.
- That a box is woken by each change, asks for the right version, and is sent all the commands that were chosen for it, even after it has stalled. Also that its notes are released before a goodbye.
- That a box that has fallen behind skips to the present, on real sockets too.
- That a box that stalls, or floods the hub with heartbeats, holds nobody up. On real sockets, notes are timed while 223 boxes flood.
- That 64 MB is enough, and that the hub refuses less. The figure is measured: test/run.stet, test/memory.stet and slow/memory.stet fill the hub in the least memory that it accepts, and check that players who go leave no note and free their seats.
- That each way of stopping the hub releases the notes and says goodbye, and that `nohup` keeps it running. test/stopping.stet uses real signals and a real terminal.
- That a client whose machine has died loses its place within 30 seconds, and that a box survives a dropout of 10. test/dead_boxes.py drops their packets on real sockets, and needs Python 3 and Linux.
- That a `T` gets no reply and sends boxes nothing, and that only a keyboard may send one.
- The welcome and the goodbyes, and the timing of arpeggios and heartbeats.
- That a frame that's too long is refused at once, and that a `V` frame isn't.

Random jams are compared with a separate model for these, with players who transpose or don't, and boxes that follow every change, join late or skip changes.
- On a `B` box, which notes besides the melody and the bass sound after a new note, and that a new note waits for its turn in an arpeggio.
- On a `V` box, which notes the bass, harmony and other melody voices take, when a voice keeps its pitch, and where an arpeggio starts or goes in mid-turn. Also that only the difference is sent, in voice order.
- New attacks, and their velocities.

## What's checked at run time
Each gesture is checked to come from a player who has joined and not left. If a bug broke that, it would end only that keyboard's connection.
