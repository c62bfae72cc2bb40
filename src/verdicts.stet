// What a planner is told of how a search came out, in a pack or in a refusal.
import ./fitting { Lateness, Overrun }
import ./planner { Unplannable }
import ./ranking { Certainty }

pub table climb_verdict(certainty: Certainty) -> Str {
  :unsure                     => "the least that was found"
  :least_climb or :best_order => "the least possible"
}

table lateness_caveat(certainty: Certainty) -> Str {
  :unsure or :least_climb => ", by the best order found"
  :best_order             => ""
}

pub fn lateness_text(lateness: Lateness) -> Text {
  "{lateness.minutes} min over{lateness_caveat(lateness.certainty)}"
}

pub fn overrun_text(overrun: Overrun) -> Text {
  match overrun {
    :musts_too_long(lateness) =>
      "the 'must' tasks don't fit in the window: {lateness_text(lateness)}"
    :no_task_fits(certainty) => "no task fits in the window{lateness_caveat(certainty)}"
  }
}

pub fn unplannable_text(reason: Unplannable) -> Text {
  match reason {
    :impossible(task) => "'{task}' can't be done: no order of preparation and restoration meets all that it and its states need"
    :too_tangled(task) =>
      "no way to prepare for '{task}' was found in a long search, though it may be possible"
  }
}
