# Reviews

## 2027-01-08, after `T` was added (92954e0)
**No bug was found.**

### What was tried
All of it ran against the built program, on real sockets.
- 2,000 random jams of three keyboards that strike, release, pedal, transpose and disconnect, each with eight random `B` and `V` boxes, some joining late. Every command matched a new model of the rules in README.md and NOTES.md. Arpeggios' order and timing were tried by hand.
- `V` frames of every size with every step, some sent a byte at a time. Bad frames in mid-stream, the 33rd keyboard, the 257th connection, the 257th note, and README.md's two examples.
- Bursts from 32 keyboards to 224 boxes, which lost no note. Boxes that stall and resume, with nothing left stuck. One keyboard flooding gestures, which about doubled the others' delay.
- Shutdowns with a full hub, with every keyboard flooding, and with a slow box. Each box got its releases and `X 4`. A hub that was paused for 7 seconds kept its keyboards.
- 160,000 gestures in a full jam, in 33 MB, and 24,000 keyboards that reset their connections, in 4 MB.

### For the owner to decide
README.md or NOTES.md allows each of these, but each could hurt a player.

Still open in NOTES.md:
1. **A key that's struck twice across a `T` cuts off its first note, even with the pedal down.** Put the pedal down, strike 60, send `T 0 66`, and strike 60 again: the box gets `R 0 60`, `N 0 62`. With a release before the second strike, 60 sounds until the pedal lifts. Should the pedal keep it in both cases? It only affects a keyboard that repeats a start without a release.

Already recorded as rules, and confirmed here:

2. **Dead boxes can lock everybody out.** Two minutes after 256 boxes stopped answering, a keyboard still got `X 2`.
3. **A slow box with a default receive buffer plays far behind.** One that read 960 bytes a second, in a 5 ms arpeggio, got a new note 26 seconds late after half a minute. With a 1 KB buffer, at 3,125 bytes a second and a 1 ms arpeggio, it was 0.7 seconds.
4. **Closing the hub's terminal releases nothing.** On SIGHUP, boxes got no `R` and no goodbye, so one that doesn't silence itself drones on.
5. **A long pedal can disconnect a player.** With 64 keys doubled on four parts under the pedal, the next new note got `X 5`, and ended all of that player's notes.
6. **A keyboard that vanishes as it joins leaves its note sounding for 11.7 seconds,** and not 5.
