// Looks for a slower period at which a newcomer would fit.

import ./response { try_window }
import ./rules { is_sound }
import ./task { Task, max_tasks }
import ./verdict { judge }

// The question that the search asks again and again, with only the period changing.
pub data PeriodSearch {
  admitted: [Task],
  newcomer: read Task,
  moves_deadline: Bool,
  max_rounds: u32,
} where admitted.size <= max_tasks

// The most ticks that can be added to the period.
pub fn PeriodSearch.max_extra(self) -> u64 { u64.max_value() - @newcomer.period }

// A deadline that can't grow any further stays at its longest, which only asks more of the task.
pub fn PeriodSearch.slowed_by(self, extra: u64) -> Task {
  proved require extra <= @max_extra()

  task = @newcomer
  deadline = if @moves_deadline { task.deadline.saturating_add(extra) } else { task.deadline }
  Task { ..task, period: task.period + extra, deadline }
}

pub fn PeriodSearch.fits_with(self, extra: u64) -> Bool {
  proved require every task in @admitted { is_sound(task) }
  proved require extra <= @max_extra()

  judge(@admitted, @slowed_by(extra), @max_rounds) is :fits(_)
}

// Slowing a task never makes anyone later, so the range can be halved until one period is left. It
// can take more rounds to decide, though, so an undecided period may hide a shorter one that fits.
pub fn PeriodSearch.fastest_fit(self) -> Task? {
  proved require every task in @admitted { is_sound(task) }
  claim if result is some(slower) {
    extra = slower.period - @newcomer.period
    0 <= extra <= @max_extra()
      and slower == @slowed_by(extra)
      and @fits_with(extra)
      and (extra == 0 or not @fits_with(0) and not @fits_with(extra - 1))
  } else {
    not @fits_with(0) and not @fits_with(@max_extra())
  }

  claim judge.calls.size <= 66 and try_window.calls.size <= 66 * @max_rounds

  if @fits_with(0) { return @slowed_by(0) }

  var refused: u64 = 0, accepted = @max_extra()
  if not @fits_with(accepted) { return none }

  for halvings in 0..64 {
    invariant refused < accepted <= @max_extra() and accepted - refused <= 1 << (64 - halvings)

    // So when the two are a tick apart, the longer is the answer.
    invariant @fits_with(accepted) and not @fits_with(refused)

    invariant judge.calls.size == 2 + halvings
    invariant try_window.calls.size <= (2 + halvings) * @max_rounds

    if accepted - refused <= 1 { break }

    middle = refused + (accepted - refused) / 2
    if @fits_with(middle) { accepted = middle } else { refused = middle }
  }

  @slowed_by(accepted)
}
