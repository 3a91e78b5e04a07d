// A box of either kind. The two choose their notes differently, and are served in the same way.
// A `B` box's voices are all alike, and a `V` box gives each voice its own job, parts and range.
import ./b_box { BBox }
import ./command { Command }
import ./jam { Jam }
import ./v_box { VBox }

pub type AnyBox = b_box(BBox) | v_box(VBox)

pub fn AnyBox.follow(edit self, jam: Jam, now: MonotonicTime) -> List<Command> {
  match edit self {
    :b_box(box) => box.follow(jam, now)
    :v_box(box) => box.follow(jam, now)
  }
}

pub fn AnyBox.next_step(self) -> MonotonicTime? {
  match self {
    :b_box(box) => box.next_step()
    :v_box(box) => box.next_step()
  }
}

pub fn AnyBox.step_arpeggio(edit self, now: MonotonicTime) -> List<Command> {
  match edit self {
    :b_box(box) => box.step_arpeggio(now)
    :v_box(box) => box.step_arpeggio(now)
  }
}

pub fn AnyBox.silence(edit self) -> List<Command> {
  match edit self {
    :b_box(box) => box.silence()
    :v_box(box) => box.silence()
  }
}
