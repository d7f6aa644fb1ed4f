// Why walking each approved landlord's rows finds every rental that counts, and finds it once.
part of state

type RentalRow = ((Text, Text), Rental)

spec fn State.has_match(self, search: Search, row: RentalRow) -> Bool {
  @rentals.row(row.0) == some(row.1) and is_covered(search, row.1)
}

// The approved landlords' rows that a search covers, in the order of the table.
spec fn State.matches(self, search: Search) -> [RentalRow] {
  @rentals.entries()
    .filter(it => @landlords.row(it.0.0) is not none)
    .filter(it => is_covered(search, it.1))
}

proof fn State.has_each_match_once(self, search: Search) {
  claim every it: RentalRow {
    @matches(search).count_of(it)
      == Int(@has_match(search, it) and @landlords.row(it.0.0) is not none)
  }

  claim every it in @matches(search) {
    @has_match(search, it) and @landlords.row(it.0.0) is not none
  }

  claim identical(
    @matches(search).map(it => it.1),
    @counted().filter(home => is_covered(search, home)),
  )

  prove every it: RentalRow {
    @rentals.entries().count_of(it) == Int(@rentals.row(it.0) == some(it.1))
  }
}

proof fn same_rows_give_same_rentals(rows: [RentalRow], wanted: [RentalRow]) {
  require every it in rows { rows.count_of(it) == wanted.count_of(it) }
  require every it in wanted { rows.count_of(it) == wanted.count_of(it) }

  claim is_permutation(rows.map(it => it.1), wanted.map(it => it.1))

  prove is_permutation(rows, wanted)
}

// Whether each of the `covered` homes is in the part of `found` where it belongs.
spec fn is_split_of(found: Found, search: Search, covered: [Rental]) -> Bool {
  identical(found.homes, covered.filter(home => caller_may_apply(search, home)))
    and identical(
      found.restricted_days,
      covered.filter(home => not caller_may_apply(search, home)).map(home => home.rented_on),
    )
}

proof fn split_ignores_order(found: Found, search: Search, covered: [Rental], all: [Rental]) {
  require is_split_of(found, search, covered)
  require is_permutation(covered, all.filter(home => is_covered(search, home)))

  spec withheld = all.filter(home => is_withheld(search, home))
  claim is_permutation(found.homes, all.filter(home => is_sought(search, home)))
  claim is_permutation(found.restricted_days, withheld.map(home => home.rented_on))

  spec closed = covered.filter(home => not caller_may_apply(search, home))
  prove is_permutation(closed, withheld)
  permutation_map(closed, withheld, home => home.rented_on)
}
