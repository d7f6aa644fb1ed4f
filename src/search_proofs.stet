// Why the days that a search gives are enough to count the homes that it hid.
part of search

// `days` are the search's `restricted_days`, and its period may begin before `from`.
pub proof fn counts_hidden_homes(
  homes: [Rental],
  search: Search,
  days: [Date],
  from: Date,
  to: Date,
  today: Date,
) {
  spec withheld = homes.filter(home => is_withheld(search, home))

  require is_permutation(days, withheld.map(home => home.rented_on))
  require search.age_day == :on(today), search.to == some(to), (search.from else from) == from

  spec closed = homes.filter(
    home => suits(search.wishes, home) and not may_apply(search.details, home.restrictions, today)
  )
  claim days.count(day => from <= day) == closed.filter(home => from <= home.rented_on <= to).size
  claim if search.from is not none { days.count(day => from <= day) == days.size }

  prove days.count(day => from <= day) == withheld.count(home => from <= home.rented_on)
  prove every home in homes {
    (is_withheld(search, home) and from <= home.rented_on)
      == (suits(search.wishes, home)
        and not may_apply(search.details, home.restrictions, today)
        and from <= home.rented_on <= to)
  }

  prove withheld.count(home => from <= home.rented_on)
    == homes.count(home => is_withheld(search, home) and from <= home.rented_on)
  prove closed.filter(home => from <= home.rented_on <= to).size == homes.count(
    home => suits(search.wishes, home)
      and not may_apply(search.details, home.restrictions, today)
      and from <= home.rented_on <= to
  )
  prove if search.from is not none {
    every home in withheld { from <= home.rented_on }
  }

  prove days.size == withheld.size
}
