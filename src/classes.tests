// Class files, and parts of them, that the tests of several modules start from.

// The five lines that every class file needs before its jobs.
pub fn opening(first_day: Str, last_day: Str, reserve: Str = "1 day") -> Text {
  """
    pet: Biscuit
    teacher: Ms Rivera
    first day: {first_day}
    last day: {last_day}
    reserve: {reserve}
    """
}

// The same in six lines, with the school week spelled out.
pub fn full_opening(first_day: Str, last_day: Str, reserve: Str = "2 days") -> Text {
  "{opening(first_day, last_day, reserve)}\nschool days: Mon, Tue, Wed, Thu, Fri"
}
