// What chooses a box's commands. Its connection is served in the same way for either kind.
import ./band { Band }
import ./command { Command }
import ./jam { Jam }
import ./sound_box { SoundBox }

pub type Follower = box(SoundBox) | band(Band)

pub fn Follower.follow(edit self, jam: Jam, now: MonotonicTime) -> List<Command> {
  match edit self {
    :box(box) => box.follow(jam, now)
    :band(band) => band.follow(jam, now)
  }
}

pub fn Follower.next_step(self) -> MonotonicTime? {
  match self {
    :box(box) => box.next_step()
    :band(band) => band.next_step()
  }
}

pub fn Follower.step_arpeggio(edit self, now: MonotonicTime) -> List<Command> {
  match edit self {
    :box(box) => box.step_arpeggio(now)
    :band(band) => band.step_arpeggio(now)
  }
}

pub fn Follower.silence(edit self) -> List<Command> {
  match edit self {
    :box(box) => box.silence()
    :band(band) => band.silence()
  }
}
