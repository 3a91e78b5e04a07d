// One box of either kind that follows a jam, with no hub or network, and a clock that a test moves.
import ./any_box { AnyBox }
import ./command { Command }
import ./jam { Gesture, Jam }
import ./music { Part, Pitch, Velocity }

pub const ann = 1
pub const bob = 2

pub data Stage { jam: Jam, box: AnyBox, now: MonotonicTime }

pub fn Stage.new(take box: AnyBox) -> Stage { Stage { jam: Jam(), box, now: Clock.monotonic() } }

// Returns the commands that the box gets, as do the next four.
pub fn Stage.catch_up(edit self) -> ignorable List<Command> { @box.follow(@jam, @now) }

pub fn Stage.play(edit self, player: Int, gesture: Gesture) -> ignorable List<Command> {
  @jam.play(player, gesture)
  @catch_up()
}

pub fn Stage.press(
  edit self,
  player: Int,
  key: Pitch,
  part: Part = 0,
  velocity: Velocity = 100,
) -> ignorable List<Command> {
  @play(player, :start(part, key, velocity))
}

pub fn Stage.lift(edit self, player: Int, key: Pitch, part: Part = 0) -> ignorable List<Command> {
  @play(player, :release(part, key))
}

pub fn Stage.wait(edit self, time: Duration) -> ignorable List<Command> {
  @now += time
  @box.step_arpeggio(@now)
}

pub fn Stage.press_each(edit self, player: Int, keys: [Pitch], part: Part = 0) {
  for key in keys { @press(player, key, part) }
}

pub fn on(voice: u8, pitch: Pitch) -> Command { :start(voice, pitch, 100) }

pub fn off(voice: u8, pitch: Pitch) -> Command { :release(voice, pitch) }
