// Why walking each approved landlord's rows finds every rental that counts, and finds it once.
part of state

type RentalRow = ((Text, Text), Rental)

spec fn State.has_match(self, search: Search, row: RentalRow) -> Bool {
  @rentals.row(row.0) == some(row.1) and is_covered(search, row.1)
}

proof fn State.same_rows_give_same_rentals(self, search: Search, rows: [RentalRow]) {
  require every it: RentalRow {
    rows.count_of(it) == Int(@has_match(search, it) and @landlords.row(it.0.0) is not none)
  }

  claim is_permutation(rows.map(it => it.1), @counted().filter(home => is_covered(search, home)))

  spec approved = @rentals.entries().filter(it => @landlords.row(it.0.0) is not none)
  spec wanted = approved.filter(it => is_covered(search, it.1))
  prove every it: RentalRow {
    @rentals.entries().count_of(it) == Int(@rentals.row(it.0) == some(it.1))
  }

  // Both lists have each matching row once, and no other. The proof is slow without these steps.
  prove every it: RentalRow { rows.count_of(it) == wanted.count_of(it) }
  prove every it in rows { rows.count_of(it) == wanted.count_of(it) }
  prove every it in wanted {
    @has_match(search, it) and @landlords.row(it.0.0) is not none
  }

  prove every it in wanted { rows.count_of(it) == wanted.count_of(it) }
  prove is_permutation(rows, wanted)
  permutation_map(rows, wanted, it => it.1)
  filter_after_map(approved, search)
}

proof fn filter_after_map(rows: [RentalRow], search: Search) {
  claim identical(
    rows.filter(it => is_covered(search, it.1)).map(it => it.1),
    rows.map(it => it.1).filter(home => is_covered(search, home)),
  )
}

// Whether each of the `covered` homes is in the part of `found` where it belongs.
spec fn is_split_of(found: Found, search: Search, covered: [Rental]) -> Bool {
  identical(found.homes, covered.filter(home => caller_may_apply(search, home)))
    and identical(
      found.restricted_days,
      covered.filter(home => not caller_may_apply(search, home)).map(home => home.rented_on),
    )
}

proof fn split_ignores_order(found: Found, search: Search, covered: [Rental], all: [Rental]) {
  require is_split_of(found, search, covered)
  require is_permutation(covered, all.filter(home => is_covered(search, home)))

  spec withheld = all.filter(home => is_withheld(search, home))
  claim is_permutation(found.homes, all.filter(home => is_sought(search, home)))
  claim is_permutation(found.restricted_days, withheld.map(home => home.rented_on))

  spec closed = covered.filter(home => not caller_may_apply(search, home))
  prove is_permutation(closed, withheld)
  permutation_map(closed, withheld, home => home.rented_on)
}
