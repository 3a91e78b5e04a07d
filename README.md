# Chiptune Jam Hub

The hub lets several people jam together through homemade sound boxes that can play only two or three notes at once. Keyboards and boxes connect to it over TCP. The keyboards tell it what's being played, and it tells each box which of those notes to sound. It keeps the melody and the bass where it can, moves stray notes into a box's range, and can turn a large chord into an arpeggio. When a player lets go or disconnects, it releases their notes, so that none is left stuck.

## A first jam
Build the hub and start it:

```sh
stet build
tmp/main --listen 127.0.0.1:9000
```

Keyboards, boxes and the hub talk in short messages called *frames*. A frame is one byte that gives its size, then a letter, and then one byte for each number. Notes are numbered as in MIDI, where 60 is middle C. Each is played on one of 16 *parts*, which are like MIDI's channels, and has a *velocity*, which says how hard it was struck. A *voice* is what a box needs to sound one note.

You need no hardware to try it. Paste this into a second terminal, and Python 3 will act as both a box and a keyboard:

```sh
python3 - <<'END'
import socket

def send(client, letter, *numbers):
    client.sendall(bytes([1 + len(numbers), ord(letter), *numbers]))

def receive(client):
    while (size := client.recv(1)[0]) == 0:
        pass  # A lone zero is a heartbeat.
    letter, *numbers = client.recv(size, socket.MSG_WAITALL)
    return chr(letter), *numbers

def join(letter, *numbers):
    client = socket.create_connection(("127.0.0.1", 9000))
    send(client, letter, *numbers)
    assert receive(client) == ("W",)  # The hub welcomes it.
    return client

# This box plays all parts, and pitches 0 to 127, with two voices and no arpeggios.
box = join("B", 255, 255, 0, 127, 2, 0)

# A keyboard strikes C, E and G on part 0, with a velocity of 100, and disconnects.
keyboard = join("K")
for key in [60, 64, 67]:
    send(keyboard, "N", 0, key, 100)
keyboard.close()

for _ in range(6):
    print(*receive(box))
END
```

It prints what the box is told to do:

```text
N 0 60 100
N 1 64 100
R 1 64
N 1 67 100
R 0 60
R 1 67
```

`N` starts a pitch on a voice, and `R` releases it. So the box starts C on voice 0 and E on voice 1. It has no third voice for G, which is now the melody, so E gives way to it. The keyboard never released its keys, but when it disconnects, the hub releases both notes. Press Ctrl-C in the first terminal to stop the hub.

That box is a **`B` box**, whose voices are all alike. A **`V` box** gives each voice its own job, parts and range. Both are named for the frame that they join with. To try one, put this in place of the line that sets `box`, and change the keys to `[36, 64, 100]`:

```python
box = join("V", 0,           # It has no arpeggio.
           0, 0, 1, 72, 96,  # Voice 0 plays the melody of part 0, from 72 to 96.
           2, 0, 1, 48, 96,  # Voice 1 plays its harmony, from 48 to 96.
           1, 0, 1, 24, 47)  # Voice 2 plays its bass, from 24 to 47.
```

The bass voice starts 36, the harmony voice 64, and the melody voice 88, which is 100 moved down an octave. Then all three are released:

```text
N 2 36 100
N 1 64 100
N 0 88 100
R 0 88
R 1 64
R 2 36
```

## Running the hub
**To jam across a network,** listen on `0.0.0.0:9000`. There's no sign-in, so anyone who can reach the port may play or listen, and you should use a network that you trust. One hub is one jam. It takes 256 connections, of which 32 may be keyboards.

**To stop the hub,** press Ctrl-C, send it SIGTERM or SIGHUP, or close its terminal. It releases every box's notes, and then says goodbye with `X 4`. The exception is a hub that has [fallen far behind](#how-late-a-note-can-be), which may run out of time to release every box. Such a box gets only a closed connection, and has to silence itself. A hub that was started by `nohup` ignores SIGHUP, and outlives its terminal.

**The hub needs 64 MB of memory,** which leaves room for its largest jam, of about 40 MB. With less it refuses to start, says how much it needs, and exits with 2. It goes by `STET_MEMORY`, as in `STET_MEMORY=64M`, or else by its container's limit or the machine's memory. A container also counts the system's memory for sockets, so give one 96 MB, and set `STET_MEMORY=64M`.

**If it can't start,** it says why on standard error. It exits with 2 for a bad option or too little memory, and with 1 for any other failure, such as a port that's in use.

## What you can rely on
Stet's prover has checked the code that decides what each box plays, for every input to that code. In short, it has proved these things:
- A box that obeys the hub never has more sounding notes than voices.
- Once a box has caught up with the jam, it sounds only notes that somebody holds, on its own parts and in its own range. Nobody holds a note once its key and its pedal are up, or once its player has left.
- One player's release, pedal or disconnect never silences a note that another still holds, though a new note or an arpeggio's next step may take its voice.
- After a new note, a `B` box sounds the melody and then the bass, on the voices that no arpeggio needs. A `V` box's first melody voice sounds the melody of the notes that it can play.
- A keyboard's shift moves only its own notes, and only on one part.
- A keyboard never holds more than 256 notes, and making room never ends a note whose key is down, or anybody else's.

Whatever depends on the network, the clock or memory is only tested. That includes noticing that a player has gone, delivering the commands, keeping a slow client from holding up the others, and stopping cleanly. So "no note is left stuck" is proved of what the hub chooses, and tested from there to the box. The finer choices, such as which harmony note sounds, are tested against a separate model. [The last section](#the-proofs-and-tests-in-full) has the whole list.

## The protocol
A frame is one byte that gives the size of its body, and then the body: an ASCII letter and one byte for each field. So a strike of middle C is the bytes 4, `N`, 0, 60 and 100. A lone zero byte is a heartbeat. Parts are 0 to 15, keys and pitches 0 to 127, and velocities 1 to 127, as in MIDI. Any player may play on any part.

| A client sends | Meaning |
|-|-|
| `K` | As its first frame: it's a keyboard. |
| `B` parts (two bytes), low, high, voices, step | As its first frame: it's a box whose voices are all alike. Bit n of the big-endian `parts` selects part n. The range includes `low` and `high`. It has 1 to 255 voices. Each note of an arpeggio lasts `step` ms, or 0 asks for no arpeggios. |
| `V` step, and then for each voice: job, parts (two bytes), low, high | As its first frame: it's a box that describes each of its 1 to 16 voices. The jobs are 0 melody, 1 bass, 2 harmony and 3 arpeggio. At most one voice has job 3, and `step` is 0 exactly when none has. The other fields are as in `B`. |
| `N` part, key, velocity | A keyboard strikes a key, which starts a note. With a velocity of 0 it's a release. |
| `R` part, key | A keyboard releases a key. |
| `P` part, position | Its sustain pedal for that part goes down (1) or up (0). |
| `T` part, shift | From now on, a key that it strikes on that part plays the key's number plus `shift` minus 64. So 66 is two semitones up, and 52 is an octave down. The shift is 16 to 112, and replaces the part's last one. Every part begins at 64. |

| The hub sends | Meaning |
|-|-|
| `W` | Welcome. |
| `N` voice, pitch, velocity | Start this pitch on a voice that's silent. Voices count from 0. |
| `R` voice, pitch | Release that voice. |
| `A` voice, pitch, velocity | The pitch on that voice was struck again. Restart its envelope, or ignore this. |
| `X` reason | Goodbye: 1 bad frame, 2 the hub is full, 3 silent for too long, 4 shutting down, 5 too many keys down. |

### Building a keyboard
A keyboard sends `K`, and the hub answers `W`. Then it sends its *gestures*, which are its strikes, its releases and its pedals' moves. It hears nothing more from the hub unless it gets a goodbye. A key plays the pitch with its own number, until the keyboard transposes.

**A keyboard that transposes goes on sending its own key numbers** in `N` and `R`, and boxes go by the shifted pitch for everything. A `T` gets no reply, and doesn't move the notes that are already held. A strike that would land outside 0 to 127 plays nothing, and doesn't count toward the keyboard's 256 notes.

**A keyboard holds at most 256 notes.** A strike that would be its 257th still plays, and ends one note to make room: of that keyboard's notes that only a pedal holds, on any part, the one that was struck longest ago. Boxes see both as one change. A strike that replaces a note needs no room. Only a keyboard whose 256 notes all have their keys down gets `X 5`.

**A keyboard has to send something at least every 5 seconds,** so send a heartbeat each second. Otherwise it's disconnected and its notes are released.

### Building a box
A box sends `B` or `V`, and the hub answers `W`. From then on the hub tells it what to play, with `N`, `R` and `A`.

**A box has to silence itself if its connection breaks,** since the hub can't reach it then. The hub sends it something at least once a second, so a few seconds of nothing also mean a broken link. A box needn't send anything after `B` or `V`, and may send only heartbeats. Before any goodbye, the hub releases the box's notes.

**A box that loses power loses its place within 30 seconds.** The hub gives up on a box whose machine has acknowledged nothing for 25 seconds, so in a quiet jam a dropout of 10 seconds costs it nothing. That relies on Linux's `TCP_USER_TIMEOUT`.

**A slow box should keep its receive buffer small,** a kilobyte or two. When it can't keep up, the hub skips notes to bring it back to the present, but can't take back what the box has already received.

## What a `B` box plays
Any of a `B` box's voices can play any of its notes, so the hub only has to choose which notes sound.
- **Folding.** A note outside the box's range moves into it by as few octaves as it takes, and is left out if no octave of it fits. Notes that land on one pitch share a voice, which sounds while any of them is held.
- **Choosing.** At each new note the box keeps the melody, then the bass, then the newest of the rest. The melody is the highest key that's down, or if none is, the highest note that a pedal holds. The bass is the lowest note held by a key or a pedal. Both go by the pitch that was played, after any shift and before folding.
- **Releasing.** A release frees a voice only if nobody holds its pitch any more. The best note that's waiting then gets it.
- **Arpeggios.** If the box asks, and there are more pitches than voices, all the voices but one keep the best notes. The other notes take turns on the last, from low to high.

## What a `V` box plays
Each voice plays notes on its own parts, folded into its own range as on a `B` box. But a melody voice can't play a note below its range if another voice has that part and fits the note with fewer octaves. Nor can a bass voice play such a note above its range. So ranges can split a keyboard.

A held note is *heard* on a voice that can play it and is sounding the pitch where it lands. Two voices may sound one pitch. A *new note* is one just struck that some voice can play. At each change, the hub decides in this order:
1. **Melody and bass.** Such a voice keeps its pitch while a note is heard on it, unless there's a new note, when they all choose afresh. Melody voices choose first and then bass voices, each by number. Each takes the melody or the bass, as defined above, of the notes that it can play and that aren't heard on another melody or bass voice.
2. **Harmony.** These voices count only the notes that aren't heard on melody or bass voices. Each keeps its pitch while one of those is heard on it. Then, newest first, each of the rest takes the lowest-numbered silent harmony voice that can play it. If there's none, and there's a new note, it takes the one of those that can play it whose newest note is oldest, if that's older than itself.
3. **Arpeggio.** This voice has the notes that it can play and that no other voice has. It holds a lone pitch steadily, and several take turns from low to high.

The box gets only the difference: the releases in voice order, and then the starts and `A`s in voice order. A voice that keeps its pitch gets `A` if a new note is heard on it. Its velocity is that of the newest note heard on it.

## How late a note can be
**There's no worst delay. Beyond some load the hub falls behind, and the delay keeps growing for as long as that load lasts.** That can happen at a human pace, and within the limits above, since one core works out every box's notes again at each gesture. So the load grows with the pace of gestures, the notes that are held, and the number of boxes and their voices.

These two jams were measured on loopback. Each keyboard held 24 notes and played 10 a second, and each box was a `V` box of 16 voices.

| Keyboards | Boxes | Delay of a playing keyboard's notes |
|-|-|-|
| 8 | 30 | **It keeps up.** They took about 1 ms, and at most 4 ms, through a whole minute. |
| 31 | 223 | **It doesn't.** A note struck 4 seconds in was 17 seconds late, one at 16 seconds was 44 late, and one at 30 seconds was 83 late. |

Releases are just as late as strikes.

A lone note in an otherwise still jam is quick. It took under 0.1 ms with 7 keyboards and 13 boxes. At all the limits it took about 7 ms, or 15 ms with `V` boxes of 16 voices. With 220 boxes of 127 voices, each in a 1 ms arpeggio, it took about 40 ms.

## The proofs and tests in full
To check them all, run `stet prove --thorough` and `stet test --thorough --scripts`.

### What's proved
Each of these holds for every input to the code that it's about, whenever that code returns. Apart from the 256 notes, the claims take their limits from the code, so the numbers themselves, such as 32 keyboards and shifts of 16 to 112, are only tested.

**Frames**
- Each frame that the hub accepts is read whole, and means what the protocol's table says. The parser accepts every frame in that table, and no other.
- A box's `N`, `R` and `A` commands are encoded as the table says.

**Held notes**
- A strike or a release changes only that player's own notes, and only on that part, unless a strike has to make room.
- A strike plays its key moved by its part's shift. If that's outside 0 to 127, it changes nothing and isn't refused.
- A strike replaces its key's note if that key is still down, even under the pedal. It also replaces any note at its own pitch that only the pedal holds.
- No player holds more than 256 notes. If a strike replaces none of its player's 256, it ends the oldest of them that only a pedal holds. A strike ends no note but these, so making room never ends one whose key is down, or anybody else's.
- A strike is refused just when it needs that room and all 256 keys are down, and then it changes nothing.
- A release lifts the note that its key started, whatever the shift is by then, and lifts no other.
- A pedal moves only when its own player moves it or leaves. While it's down it keeps their released notes on its part, until a strike replaces one or needs its room. Lifting it ends just those notes.
- No note is held once its key and its pedal are both up, or once its player has left. Nothing that one player does changes which notes another holds.

**Keyboards and boxes**
- A keyboard gets a player number that no other has, unless 32 have joined. Its connection plays only as that player, and that player leaves when the hub ends the connection.
- Each gesture that's played is the one that the keyboard last sent, and a box gets the subscription that it asked for.
- A part's shift is that of the latest `T` that its own keyboard sent for that part, or 64 if there's been none.
- The hub keeps the jam's recent changes in order. A box that asks for the next one gets it, or skips to the present if it's new or over 129 changes behind. A box waits for more only after it has been told that there are none left.

**What a `B` box plays.** A *new note* here is one that the box can play, that's still held, and that was struck since the box last caught up. To a box that has just joined, all of its held notes are new.
- A box that obeys its commands never has more sounding notes than voices. No command starts a busy voice, or names a voice that the box doesn't have.
- Once a box has caught up with the jam, each pitch that it sounds or has in its arpeggio is a note that somebody holds on one of its parts, moved into its range by the fewest octaves. No voice is then silent while such a note waits.
- If there's no new note, catching up leaves each pitch that anybody still holds on its voice, and sends no release for it. So a release, a pedal, a disconnect or a strike that the box can't play never silences it, though an arpeggio's next step may. Free voices go to the waiting notes in order: the melody, the bass, and then the newest.
- If there is a new note, the melody then sounds, and with two voices so does the bass. A box that asks for arpeggios needs one more voice for each.
- After an arpeggio's step no voice is silent. The melody sounds if the box has two voices, and the bass too if it has three. Of the pitches that take turns, the next one up sounds, or the lowest after the highest.
- Choosing a box's commands never panics.

**What a `V` box plays.** A *new note* is as for a `B` box, and has to be one that some voice can play.
- Each voice can play just the notes that the rule above gives it. Giving way loses no note: if one fits a voice that has its part, some voice can play it.
- A box that obeys its commands never has more sounding notes than voices. No command starts a busy voice, or names a voice that the box doesn't have.
- Once a box has caught up with the jam, each voice sounds only a note that somebody holds and that it can play. No voice is then silent while a note that it can play goes unheard.
- If there is a new note, the first melody voice then sounds the melody of the notes that it can play.
- If there's no new note, each note that was heard and is still held is heard afterward, on the same voice or another. So a release, a pedal or a disconnect never silences it, though an arpeggio's next step may.
- The arpeggio voice has just the notes that it can play and that no other voice has. A step changes no other voice, and goes to the next pitch up, or to the lowest after the highest.
- Choosing a box's commands never panics.

### What's only tested
The proofs stop at the socket and the clock. These things are tested on a simulated network, and test/run.stet runs the hub at its limits on real sockets.
- The hub notices each way of disconnecting or falling silent, and plays each gesture that it has read.
- A box is woken by each change, asks for the right version, and is sent all the commands that were chosen for it, even after it has stalled. Its notes are also released before a goodbye.
- A box that has fallen behind skips to the present, on real sockets too.
- A box that stalls, or floods the hub with heartbeats, holds nobody up. On real sockets, notes are timed while 223 boxes flood.
- The 64 MB of memory is enough, and the hub refuses less. The figure is measured: test/run.stet, test/memory.stet and slow/memory.stet fill the hub in the least memory that it accepts, and check that players who go leave no note and free their seats.
- A hub that can't start says why, and exits with the right code. test/starting.stet tries bad options, too little memory and a port that's in use.
- Each way of stopping the hub releases the notes and says goodbye, and `nohup` keeps it running. test/stopping.stet uses real signals and a real terminal.
- A client whose machine has died loses its place within 30 seconds, and a box survives a dropout of 10. test/dead_boxes.py drops their packets on real sockets, and needs Python 3 and Linux.
- A `T` gets no reply and sends boxes nothing, and only a keyboard may send one.
- The welcome and the goodbyes are right, and arpeggios and heartbeats are on time.
- A frame that's too long is refused at once, and a `V` frame isn't.

For the following, random jams are compared with a separate model. They have players who transpose or don't, and boxes that follow every change, join late or skip changes.
- On a `B` box, the model checks which notes besides the melody and the bass sound after a new note, and that a new note waits for its turn in an arpeggio.
- On a `V` box, it checks which notes the bass, harmony and other melody voices take, when a voice keeps its pitch, and where an arpeggio starts or goes in mid-turn. It also checks that only the difference is sent, in voice order.
- On both, it checks new attacks and their velocities.

### What's checked at run time
Each gesture is checked to come from a player who has joined and not left. If a bug broke that, it would end only that keyboard's connection.
