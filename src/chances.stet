// The past homes that an applicant could have won.
import ./applicant { Applicant, meets }
import ./rental { Rental }

// A tie isn't a win, since a rental doesn't say how it would have been settled.
pub fn could_have_won(person: Applicant, home: Rental) -> Bool {
  // They'd have waited longer than the winner, and were allowed to apply.
  claim result
    == (home.rented_on.day_number() - person.joined_on.day_number() > home.wait_days()
      and meets(person, home.restrictions, home.rented_on))
  claim result == beats_winner(person, home)

  // Nobody is shown a home that was gone before they joined.
  claim if result { person.joined_on < home.rented_on }

  person.joined_on < home.winner_joined_on and person.qualifies_for(home, home.rented_on)
}

// The same, for claims about lists of any size.
pub spec fn beats_winner(person: Applicant, home: Rental) -> Bool {
  person.joined_on.day_number() < home.winner_joined_on.day_number()
    and meets(person, home.restrictions, home.rented_on)
}

pub fn winnable(person: Applicant, homes: [Rental]) -> List<Rental> {
  claim identical(result, homes.filter(home => beats_winner(person, home)))
  claim every home in result { homes.has(home) and could_have_won(person, home) }
  claim result.size == homes.count(home => could_have_won(person, home))

  homes.filter(home => could_have_won(person, home))
}

pub proof fn joining_earlier_loses_no_home(later: Applicant, earlier: Applicant, homes: [Rental]) {
  require earlier.joined_on <= later.joined_on
  require earlier == Applicant { ..later, joined_on: earlier.joined_on }

  claim every home in winnable(later, homes) { winnable(earlier, homes).has(home) }
  claim winnable(earlier, homes).size >= winnable(later, homes).size
}
