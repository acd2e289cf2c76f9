// Class files, and parts of them, that the tests of several modules start from.

// The five lines that every class file needs before its jobs.
pub fn opening(first_day: Str, last_day: Str, reserve: Str = "1 day") -> Text {
  """
    pet: Biscuit
    teacher: Ms Rivera
    first day: {first_day}
    last day: {last_day}
    reserve: {reserve}
    """
}

// The same in six lines, with the school week spelled out.
pub fn full_opening(first_day: Str, last_day: Str, reserve: Str = "2 days") -> Text {
  "{opening(first_day, last_day, reserve)}\nschool days: Mon, Tue, Wed, Thu, Fri"
}

// A class with one job and a child called Amara. `rest` starts on line 11.
pub fn small_class(first_day: Str, last_day: Str, rest: Str) -> Text {
  """
    {full_opening(first_day, last_day)}
    job: Feed
      gap: 1 day
      uses: hamster mix, 10 g
    child: Amara
    {rest}

    """
}
