// Counts the portions that a job needs for a stay.

import ./calendar { Span, most_days }
import ./schedule { Gap }

// How many days late the hamster can come back, without the pack running out.
pub type Reserve = Int where 0 <= it <= most_days

pub data Portions { for_stay: Int, spare: Int }

pub fn Portions.total(self) -> Int { @for_stay + @spare }

// A portion is used each time that the job is done.
pub fn count_portions(gap: Gap, is_due: [Bool], days: Span, reserve: Reserve) -> Portions {
  require 0 <= days.first and days.last < is_due.size
  claim result.for_stay == is_due[days.first..days.last + 1].count(due => due)

  // The spares last through the reserve even if the job falls due on its first day, and one fewer
  // wouldn't.
  claim (result.spare - 1) * gap < reserve <= result.spare * gap

  Portions {
    for_stay: is_due[days.first..days.last + 1].count(due => due),
    spare: reserve.ceil_div(gap),
  }
}
