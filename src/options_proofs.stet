// What follows from the way that the rows are made.
part of options

// Someone's homes are the same whenever they joined, though the store may give them in any order.
pub proof fn joining_earlier_lowers_no_count(
  later: Applicant,
  earlier: Applicant,
  homes: [Rental],
  same_homes: [Rental],
  ready_on: Date,
  by: Date?,
  today: Date,
) {
  require earlier.joined_on <= later.joined_on
  require earlier == Applicant { ..later, joined_on: earlier.joined_on }
  require is_permutation(homes, same_homes)

  claim if ranked_prospects(later, homes, ready_on, by, today) returns prospects
      and ranked_prospects(earlier, same_homes, ready_on, by, today) returns better_prospects {
    every it in prospects {
      any better in better_prospects {
        is_same_queue(it.row, better.row)
          and better.row.last_year.could_have_won >= it.row.last_year.could_have_won
      }
    }
  }

  if ranked_prospects(later, homes, ready_on, by, today) returns prospects
      and ranked_prospects(earlier, same_homes, ready_on, by, today) returns better_prospects {
    prove every home in homes {
      any better in better_prospects { is_in(better.row, home) }
    }

    prove every it in prospects {
      any better in better_prospects { is_same_queue(it.row, better.row) }
    }

    prove every it in prospects {
      every better in better_prospects {
        if is_same_queue(it.row, better.row) {
          better.row.last_year.could_have_won >= it.row.last_year.could_have_won
        }
      }
    } by {
      wins_no_fewer(it.row, better.row, later, earlier, homes, same_homes, today)
    }
  }
}

spec fn is_same_queue(a: Row, b: Row) -> Bool { a.district == b.district and a.kind == b.kind }

spec fn wins_in(row: Row, homes: [Rental], person: Applicant, today: Date) -> Int {
  last_year(homes_in(row, homes), today).count(home => beats_winner(person, home))
}

proof fn wins_no_fewer(
  row: Row,
  better: Row,
  later: Applicant,
  earlier: Applicant,
  homes: [Rental],
  same_homes: [Rental],
  today: Date,
) {
  require earlier.joined_on <= later.joined_on
  require earlier == Applicant { ..later, joined_on: earlier.joined_on }
  require is_permutation(homes, same_homes)

  claim if is_same_queue(row, better) {
    wins_in(better, same_homes, earlier, today) >= wins_in(row, homes, later, today)
  }

  if is_same_queue(row, better) {
    prove is_permutation(
      last_year(homes_in(row, homes), today),
      last_year(homes_in(row, same_homes), today),
    )
    prove wins_in(row, homes, earlier, today) >= wins_in(row, homes, later, today)
  }
}
