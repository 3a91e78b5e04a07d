# Reviews

## 2027-01-08, after `T` was added (92954e0)
**No bug was found.**

### What was tried
All of it ran against the built program, on real sockets.
- 2,000 random jams of three keyboards that strike, release, pedal, transpose and disconnect, each with eight random `B` and `V` boxes, some joining late. Every command matched a new model of the rules in README.md and NOTES.md. Arpeggios' order and timing were tried by hand.
- `V` frames of every size with every step, some sent a byte at a time. Bad frames in mid-stream, the 33rd keyboard, the 257th connection, the 257th note, and README.md's two examples.
- Bursts from 32 keyboards to 224 boxes, which lost no note. Boxes that stall and resume, with nothing left stuck. One keyboard flooding gestures, which about doubled the others' delay.
- Shutdowns with a full hub, with every keyboard flooding, and with a slow box. Each box got its releases and `X 4`. A hub that was paused for 7 seconds kept its keyboards.
- 160,000 gestures in a full jam, in 33 MB, and 24,000 keyboards that reset their connections, in 4 MB.

### For the owner to decide
README.md or NOTES.md allows each of these, but each could hurt a player.

Still open in NOTES.md:
1. **A key that's struck twice across a `T` cuts off its first note, even with the pedal down.** Put the pedal down, strike 60, send `T 0 66`, and strike 60 again: the box gets `R 0 60`, `N 0 62`. With a release before the second strike, 60 sounds until the pedal lifts. Should the pedal keep it in both cases? It only affects a keyboard that repeats a start without a release.

Already recorded as rules, and confirmed here:

2. **Dead boxes can lock everybody out.** Two minutes after 256 boxes stopped answering, a keyboard still got `X 2`.
3. **A slow box with a default receive buffer plays far behind.** One that read 960 bytes a second, in a 5 ms arpeggio, got a new note 26 seconds late after half a minute. With a 1 KB buffer, at 3,125 bytes a second and a 1 ms arpeggio, it was 0.7 seconds.
4. **Closing the hub's terminal releases nothing.** On SIGHUP, boxes got no `R` and no goodbye, so one that doesn't silence itself drones on.
5. **A long pedal can disconnect a player.** With 64 keys doubled on four parts under the pedal, the next new note got `X 5`, and ended all of that player's notes.
6. **A keyboard that vanishes as it joins leaves its note sounding for 11.7 seconds,** and not 5.

## 2027-01-08, again, where the review above didn't look (7c195f0)
**One bug was found.**

### Bug: a hub that runs short of memory leaves notes stuck for good
**Input.** Start the hub as `STET_MEMORY=32M tmp/main --listen 127.0.0.1:9000`, and subscribe a box with `07 42 ff ff 00 7f 03 00`. Have 32 keyboards join, and each strike keys 0 to 127 on parts 0 and 1, which is just its 256 notes. Two seconds later, close them all.

**The right answer.** The hub may refuse notes or disconnect players that it has no room for. But the box has to end up silent, since SPEC.md says that every note is eventually released, even if its player disconnects. The seats should be free again too.

**What it did,** in each of five runs:
- It dropped all or nearly all of the keyboards in mid-burst, with no goodbye, and didn't release their notes.
- With no keyboard connected, the box had all three voices sounding, and still did two minutes later in the run that waited. It stayed connected, so it had no reason to silence itself. A box that joined then was sent three of those notes.
- Every new keyboard got `X 2`, though none was connected. Stopping the hub did release the notes.

With `16M` and 16 such keyboards, nobody was dropped, but their notes stuck in the same way when they left. This takes a hub with less than the 36 MB that README.md measures, and thousands of held notes. The same input left nothing stuck with `36M` or with no limit, and nor did 16 keyboards with `32M`. A container's limit wasn't tried, though `stet doc SERVER-DEFAULTS.memory` says that it's used in the same way.

### What else was tried
All of it ran against the built program, on real sockets.
- 11,684 running arpeggios on `B` and `V` boxes, after random strikes, releases, pedals and shifts. Each had the right pitches, in order, on one voice. Steps of 2 to 255 ms kept their beat to 2%, and a step of 1 ms averaged 1.1 ms.
- Strangers that speak HTTP, TLS, STUN, SSH or raw MIDI, good frames that resemble those, TCP urgent bytes, and a box's output sent back in as a keyboard's.
- Keyboards that send a whole tune and then close, half-close or reset, without reading the welcome. None left a note stuck.
- A second hub on the same port, two SIGINTs, restarts after SIGINT and SIGKILL, IPv6, and bad options.
- A hub filled from three addresses, one with only 256 file descriptors, and 300 silent connections that displaced no player or box.
- Clients that reconnect in a loop, or flood the hub with junk, heartbeats or `T`s. Another player's notes still took about 1 ms.
- Six million frames in one session, in a steady 3 MB.

### For the owner to decide
NOTES.md allows both of these. The six items above still stand.
1. **A very large jam falls further and further behind, at a human pace.** With 31 keyboards that each held 10 notes and played 10 a second, and 223 `V` boxes of 16 voices, another player's notes were 30 seconds late after a minute. README.md's "1 to 1.5 s with every keyboard sending flat out" reads like the worst case, and isn't. With 10 keyboards, or 60 boxes, or boxes of three voices, no note took over 70 ms. With 64 notes held on each keyboard, 223 `B` boxes fell behind too, by 1.8 seconds in 12.
2. **A quick box with small packets can miss part of a huge burst.** Of 10,000 commands from one burst, a box with 536-byte packets got 9,264, and one with 1,460-byte packets got them all.
