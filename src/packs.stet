// Counts the portions that a job needs for a stay.

import ./calendar { DayCount, Span }
import ./schedule { Gap }

pub data Portions { for_stay: Int, spare: Int }

pub fn Portions.total(self) -> Int { @for_stay + @spare }

// A portion is used each time that the job is done. `deadline` is the day on which the host would
// next do it, if the stay ran over.
pub fn count_portions(
  gap: Gap,
  is_due: [Bool],
  days: Span,
  deadline: Int,
  reserve: DayCount,
) -> Portions {
  require 0 <= days.first and days.last < is_due.size
  claim result.for_stay == is_due[days.first..days.last + 1].count(due => due)

  // If the job comes up, the spares last through the reserve even if it falls due on its first day,
  // and one fewer wouldn't. Otherwise there are none.
  claim if result.for_stay > 0 or deadline <= days.last + reserve {
    (result.spare - 1) * gap < reserve <= result.spare * gap
  } else {
    result.spare == 0
  }

  for_stay = is_due[days.first..days.last + 1].count(due => due)
  comes_up = for_stay > 0 or deadline <= days.last + reserve
  Portions { for_stay, spare: if comes_up { reserve.ceil_div(gap) } else { 0 } }
}
