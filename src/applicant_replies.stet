// The replies that show a person in the queue where they stand.
import error
import format { Flat }
import json { Json }
import time { Date }
import server/auth
import ./access { own_details }
import ./applicant { Applicant, meets }
import ./chances { beats_winner }
import ./compromise { Compromise }
import ./forecast
import ./forecast_reply { ForecastReply, describe }
import ./options { Alternative, Prospect, Row }
import ./options_spec { has_row, is_in }
import ./pace
import ./query { OffsetPage }
import ./rental { Rental }
import ./search { Search, is_sought }
import ./state { State }
import ./wishes { Wishes, is_wished_district, suits }

pub fn details_or_404(state: State, member: auth.Owner) -> Applicant {
  claim if own_details(state, member) is some(person) {
    succeeds and result == person
  } else {
    fails
  }

  own_details(state, member) else fail error.not_found("save your details first")
}

pub data HomeReply is Json { rental: Flat<Rental>, wait_days: Int }
pub data HomesReply is Json { could_have_won: Int, out_of: Int, homes: List<HomeReply> }

// Lists the past homes that they could have won, latest first.
pub fn homes_for(state: State, member: auth.Owner, wishes: Wishes, page: OffsetPage) -> HomesReply {
  claim succeeds == (own_details(state, member) is not none)
  claim if succeeds and own_details(state, member) is some(person) {
    result.could_have_won == homes_won(state, person, wishes).size
      and result.out_of == past_homes(state, person, wishes).size
  }

  // The page is full unless they run out, and has no other homes.
  claim if succeeds {
    result.homes.size == min(page.limit, max(result.could_have_won - page.offset, 0))
  }

  claim if succeeds and own_details(state, member) is some(person) {
    every it in result.homes {
      homes_won(state, person, wishes).has(it.rental.value)
        and it.wait_days == it.rental.value.wait_days()
    }
  }

  person = details_or_404(state, member)
  homes = state.rentals_for(Search { wishes, details: person, age_day: :when_rented }).homes
  prove is_permutation(homes, past_homes(state, person, wishes))
  var won = chances.winnable(person, homes)
  prove is_permutation(won, homes_won(state, person, wishes))
  won.sort_by_int(home => -home.rented_on.day_number())
  shown = won[min(page.offset, won.size)..].first_items(page.limit)
  prove is_permutation(won, homes_won(state, person, wishes))
  proof permutation_has_same_items(won, homes_won(state, person, wishes))
  HomesReply {
    could_have_won: won.size,
    out_of: homes.size,
    homes: shown.map(home => HomeReply { rental: Flat(home), wait_days: home.wait_days() }),
  }
}

spec fn past_homes(state: State, person: Applicant, wishes: Wishes) -> [Rental] {
  state.counted()
    .filter(home => suits(wishes, home) and meets(person, home.restrictions, home.rented_on))
}

spec fn homes_won(state: State, person: Applicant, wishes: Wishes) -> [Rental] {
  past_homes(state, person, wishes).filter(home => beats_winner(person, home))
}

// The last three years' homes that they qualify for today.
fn current_homes(person: Applicant, wishes: Wishes, today: Date) -> Search {
  claim every home: Rental {
    is_sought(result, home) == (suits(wishes, home) and is_current(home, person, today))
  }

  Search {
    wishes,
    details: person,
    age_day: :on(today),
    from: pace.first_day_of_three_years(today),
    to: today,
  }
}

spec fn is_current(home: Rental, person: Applicant, today: Date) -> Bool {
  0 <= today.day_number() - home.rented_on.day_number() < 1_095
    and meets(person, home.restrictions, today)
}

pub fn forecast_for(
  state: State,
  member: auth.Owner,
  wishes: Wishes,
  ready_on: Date,
  today: Date,
) -> ForecastReply {
  claim succeeds == (own_details(state, member) is not none)
  claim if succeeds and own_details(state, member) is some(person) {
    expected =
      state.counted().filter(home => suits(wishes, home) and is_current(home, person, today))
    any homes: List<Rental> {
      is_permutation(homes, expected)
        and identical(
          result,
          describe(forecast.forecast(person, homes, ready_on, today), person, today),
        )
    }
  }

  // Nobody is shown a date on which they can't move yet.
  claim if succeeds { result.has_no_date_before(ready_on) }

  person = details_or_404(state, member)
  homes = state.rentals_for(current_homes(person, wishes, today)).homes
  describe(forecast.forecast(person, homes, ready_on, today), person, today)
}

pub data OptionsRequest { wishes: Wishes, ready_on: Date, by: Date?, page: OffsetPage }
pub data OptionsReply is Json { queues: Int, options: List<Row>, elsewhere: List<Alternative> }

pub fn options_for(
  state: State,
  member: auth.Owner,
  asked: OptionsRequest,
  today: Date,
) -> OptionsReply {
  claim succeeds == (own_details(state, member) is not none)
  claim if succeeds and own_details(state, member) is some(person) {
    anywhere = asked.wishes.in_any_district()
    expected =
      state.counted().filter(home => suits(anywhere, home) and is_current(home, person, today))
    any homes: List<Rental> {
      is_permutation(homes, expected)
        and identical(
          result,
          describe_options(
            options.ranked_prospects(person, homes, asked.ready_on, asked.by, today),
            asked.wishes,
            asked.page,
          ),
        )
    }
  }

  // Nobody is shown a queue in which they'd want no home, or could apply for none.
  claim if succeeds and own_details(state, member) is some(person) {
    every row in result.options {
      any home in state.counted() {
        is_in(row, home) and suits(asked.wishes, home) and is_current(home, person, today)
      }
    }
  }

  // Nobody is shown a date on which they can't move yet, in any district.
  claim if succeeds {
    (every row in result.options { row.forecast.has_no_date_before(asked.ready_on) })
      and every it in result.elsewhere { it.row.value.forecast.has_no_date_before(asked.ready_on) }
  }

  person = details_or_404(state, member)
  homes = state.rentals_for(current_homes(person, asked.wishes.in_any_district(), today)).homes
  prospects = options.ranked_prospects(person, homes, asked.ready_on, asked.by, today)
  spec anywhere = asked.wishes.in_any_district()
  proof permutation_has_same_items(
    homes,
    state.counted().filter(home => suits(anywhere, home) and is_current(home, person, today)),
  )
  prove every home in homes {
    state.counted().has(home) and suits(anywhere, home) and is_current(home, person, today)
  }

  prove every it in prospects {
    any home in homes { is_in(it.row, home) }
  }

  describe_options(prospects, asked.wishes, asked.page)
}

// `prospects` are those of all districts.
fn describe_options(prospects: [Prospect], wishes: Wishes, page: OffsetPage) -> OptionsReply {
  spec named = prospects.filter(it => is_wished_district(wishes, it.row.district))
  spec unnamed = prospects.filter(it => not is_wished_district(wishes, it.row.district))
  spec shown = named[min(page.offset, named.size)..min(page.offset + page.limit, named.size)]
  claim result.queues == named.size
  claim identical(result.options, shown.map(it => it.row))
  claim every row in result.options {
    has_row(prospects, row) and is_wished_district(wishes, row.district)
  }

  claim identical(result.elsewhere, options.elsewhere(named, unnamed))
  claim every it in result.elsewhere { has_row(prospects, it.row.value) }
  claim if wishes.districts.is_empty() { result.elsewhere.is_empty() }

  own = prospects.filter(it => wishes.allow_district(it.row.district))
  others = prospects.filter(it => not wishes.allow_district(it.row.district))
  OptionsReply {
    queues: own.size,
    options: own[min(page.offset, own.size)..].first_items(page.limit).map(it => it.row),
    elsewhere: options.elsewhere(own, others),
  }
}

pub data CompromiseReply { homes: Int, smallest: Compromise?, for_each_wish: List<Compromise> }
pub CompromiseReply is Json { writes_null = true }

pub fn compromise_for(
  state: State,
  member: auth.Owner,
  wishes: Wishes,
  today: Date,
) -> CompromiseReply {
  claim succeeds == (own_details(state, member) is not none)
  claim if succeeds and own_details(state, member) is some(person) {
    result.homes == current_choices(state, person, today).count(home => suits(wishes, home))
  }

  claim if succeeds and own_details(state, member) is some(person) {
    any choices: List<Rental> {
      is_permutation(choices, current_choices(state, person, today))
        and result.smallest == compromise.smallest(wishes, choices)
        and result.for_each_wish == compromise.smallest_for_each_wish(wishes, choices)
    }
  }

  person = details_or_404(state, member)

  // It's advice for today, so it leaves out old rents, and homes that they've outgrown.
  current = state.rentals_for(current_homes(person, Wishes {}, today)).homes
  prove is_permutation(current, state.counted().filter(home => is_current(home, person, today)))
  choices = chances.winnable(person, current)
  prove is_permutation(choices, current_choices(state, person, today))
  prove choices.count(home => wishes.are_met_by(home)) == choices.count(home => suits(wishes, home))
  CompromiseReply {
    homes: choices.count(home => wishes.are_met_by(home)),
    smallest: compromise.smallest(wishes, choices),
    for_each_wish: compromise.smallest_for_each_wish(wishes, choices),
  }
}

spec fn current_choices(state: State, person: Applicant, today: Date) -> [Rental] {
  state.counted()
    .filter(home => is_current(home, person, today))
    .filter(home => beats_winner(person, home))
}

// The claims above equate both replies' counts with these.
pub proof fn joining_earlier_lowers_neither_count(
  state: State,
  later: Applicant,
  earlier: Applicant,
  wishes: Wishes,
  today: Date,
) {
  require earlier.joined_on <= later.joined_on
  require earlier == Applicant { ..later, joined_on: earlier.joined_on }

  claim homes_won(state, earlier, wishes).size >= homes_won(state, later, wishes).size
  claim current_choices(state, earlier, today).count(home => suits(wishes, home))
    >= current_choices(state, later, today).count(home => suits(wishes, home))

  spec current = state.counted().filter(home => is_current(home, later, today))
  no_fewer(past_homes(state, later, wishes), later, earlier, wishes)
  no_fewer(current, later, earlier, wishes)
}

proof fn no_fewer(homes: [Rental], later: Applicant, earlier: Applicant, wishes: Wishes) {
  require every home in homes {
    if beats_winner(later, home) { beats_winner(earlier, home) }
  }

  spec fewer = homes.filter(home => beats_winner(later, home))
  spec more = homes.filter(home => beats_winner(earlier, home))
  claim more.size >= fewer.size
  claim more.count(home => suits(wishes, home)) >= fewer.count(home => suits(wishes, home))
}
