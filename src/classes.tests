// Class files, and parts of them, that the tests of several modules start from.

// The five lines that every class file needs before its jobs.
pub fn opening(first_day: Str, last_day: Str, reserve: Str = "1 day") -> Text {
  """
    pet: Biscuit
    teacher: Ms Rivera
    first day: {first_day}
    last day: {last_day}
    reserve: {reserve}
    """
}

// The same in six lines, with the school week spelled out.
pub fn full_opening(first_day: Str, last_day: Str, reserve: Str = "2 days") -> Text {
  "{opening(first_day, last_day, reserve)}\nschool days: Mon, Tue, Wed, Thu, Fri"
}

// A class with one job and a child called Amara. `rest` starts on line 11.
pub fn small_class(first_day: Str, last_day: Str, rest: Str) -> Text {
  """
    {full_opening(first_day, last_day)}
    job: Feed
      gap: 1 day
      uses: hamster mix, 10 g
    child: Amara
    {rest}

    """
}

// Its notes look like the slips that are refused, but aren't. Nobody is free on the third weekend.
pub const two_offers = """
  {full_opening("2027-01-11", "2027-02-01")}
  job: Feed
    gap: 1 days
    uses: hamster mix, 10 g
    uses: sunflower seeds, 5 g # plain, unsalted; from the pet shop
  job: Top up the bedding
    gap: 2 days
    uses: paper bedding, 1 lb 4 oz
  child: Amara
  child: Ben
  host: Priya Patel
  # Their cat is called Ghost: keep the door shut.
    free: 2027-01-16 to 2027-01-17
  host: Tom Okafor
    free: 2027-01-23 to 2027-01-24
  # MOVED host: Mei Chen
  #   free: 2027-01-30 to 2027-01-31

  """

// Half term, with no offer for the Tuesday or the second weekend.
pub const patchy_offers = """
  {full_opening("2027-02-12", "2027-02-22")}
  closed: 2027-02-15 to 2027-02-19
  job: Feed
    gap: 1 days
    uses: hamster mix, 10 g
  child: Amara
  host: Priya Patel
    free: 2027-02-13 to 2027-02-15
  host: Tom Okafor
    free: 2027-02-17 to 2027-02-19

  """

// Just one family offers each weekend.
pub fn four_weekends(first_day: Str = "2027-01-11", last_day: Str = "2027-02-08") -> Text {
  """
    {full_opening(first_day, last_day)}
    job: Feed
      gap: 1 days
      uses: hamster mix, 10 g
    job: Clean the cage
      gap: 7 days
      last done: 2027-01-07
      big cleaning: yes
      uses: paper bedding, 12 litres
    child: Amara
    child: Ben
      excused from: Clean the cage
    host: Priya Patel
      free: 2027-01-16 to 2027-01-17, 2027-01-30 to 2027-01-31
    host: Tom Okafor
      free: 2027-01-23 to 2027-01-24
    host: Mei Chen
      free: 2027-02-06 to 2027-02-07

    """
}
