// What a finger on a slider has turned out to be doing. The browser moves the knob as soon as a
// finger lands, before it knows whether that's to scroll. So the finger's choice is only held here,
// and is lost if the browser takes the touch over.
import ./blend { Percent }

pub type Finger = away | landed(choice: Percent?) | dragging(choice: Percent?) | scrolling

// What the browser reports.
pub type Report =
  | lands
  | lands_during_a_scroll
  | moves_the_knob(to: Percent)
  | moves
  // Only a finger that the browser hasn't taken over is heard moving as a pointer.
  | moves_as_a_pointer
  | is_taken_over
  | leaves

pub fn Finger.after(self, report: Report) -> Finger {
  match (self, report) {
    (_, :lands) => :landed(none)
    (_, :lands_during_a_scroll) => :scrolling
    (_, :leaves) => :away
    (:landed(_) | :dragging(_), :is_taken_over) => :scrolling
    (:landed(_), :moves_the_knob(to)) => :landed(to)
    (:dragging(_), :moves_the_knob(to)) => :dragging(to)
    (:landed(choice), :moves) => :dragging(choice)
    (:scrolling, :moves_as_a_pointer) => :landed(none)
    else => self
  }
}

// What's saved if the finger lifts now.
pub fn Finger.choice(self) -> Percent? {
  match self {
    :landed(choice) | :dragging(choice) => choice
    :away | :scrolling => none
  }
}
