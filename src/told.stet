// What the player has been told at the table, and how long each thing lasts.
import ./game { Hint }
import ./words { Remark }

pub type Told {
  // A snag, what u unpicked, or a hint's words. It takes the place of the remark on the last step.
  pub readonly notice: Remark? = none,
  // The hint that's been counted, which h brings back for nothing.
  pub readonly hint: Hint? = none,
  // Whether u has just been refused for the selected instruction. It isn't a notice, since that
  // would take the place of a hint or a verdict that still holds.
  pub readonly is_unpick_refused: Bool = false,
}

pub type Event =
  // The order or the work changed, or the player rewound or left the table.
  | moved_on
  | selected_another
  | hinted(Hint, Remark)
  | step_refused(Remark)
  | unpicked_one_seam(Remark)
  | unpick_refused

pub fn Told.nothing() -> Told { Told {} }

// Nothing else changes a Told. Whatever an arm doesn't keep has gone.
pub fn Told.hear(edit self, take event: Event) {
  self = match take event {
    :moved_on => Told {}
    :selected_another => Told { notice: @notice, hint: @hint }
    :hinted(hint, notice) => Told { notice, hint }
    :step_refused(notice) => Told { notice, hint: @hint }
    :unpicked_one_seam(notice) => Told { notice }
    :unpick_refused => Told { notice: @notice, hint: @hint, is_unpick_refused: true }
  }
}
