// All that the teacher tells the program.

import ./calendar { Calendar, DayCount }
import ./hosting { Family }
import ./pictures { Picture }
import ./schedule { Rhythm }
import ./turns { Child }

pub type Quantity = Decimal(2)
pub type Amount = Quantity where 0 < it <= 1_000_000

// One portion of something that a job uses up. `unit` is empty for things that are counted.
pub data Supply { name: Text, amount: Amount, unit: Text = "" }

pub data Job {
  name: Text,
  picture: Picture = :hamster,
  rhythm: Rhythm,
  is_for_adults: Bool = false,
  supplies: List<Supply> = [],
  instructions: List<Text> = [],
}

pub data Classroom {
  pet: Text,
  teacher: Text,
  contacts: List<Text> = [],
  calendar: Calendar,
  reserve: DayCount,           // How late the hamster can come back, without a pack running out.
  equipment: List<Text> = [],  // What goes home with every pack, and comes back.
  jobs: List<Job>,
  children: List<Child> = [],
  families: List<Family> = [],
}
