// What a route reads from its query besides the wishes, and the checks that a type can't make.
import error
import time { Date }
import url
import server/http
import ./forecast
import ./pace
import ./rental { Day }

const wish_names: [Str] = ["district", "kind", "max_rent", "min_rooms", "max_rooms", "min_area"]

// The library ignores a parameter that nothing reads, so a misspelled wish would get figures for
// other homes. `others` are the names that the route takes besides the wishes.
pub fn refuse_unknown_parameters(request: http.Request, others: [Str] = []) {
  (_, query) = request.target().cut('?')
  for parameter in url.parse_query(query else "") {
    if not wish_names.has(parameter.name) and not others.has(parameter.name) {
      fail refusal(parameter.name, "it isn't a parameter of this route")
    }
  }
}

fn refusal(parameter: Str, why: error.Sentence) -> error.Error {
  error.with_field(error.bad_request(why), parameter)
}

pub type PageSize = Int where 1 <= it <= 200
const default_page_size = 50

pub data OffsetPage is http.Query { offset: Size = 0, limit: PageSize = default_page_size }
pub data CursorPage is http.Query { cursor: Text = "", limit: PageSize = default_page_size }

pub data PeriodQuery is http.Query { from: Day? = none, to: Day? = none }

// Returns the period's first and last days. It ends today and lasts three years, unless they say
// otherwise.
pub fn PeriodQuery.days(self, today: Date) -> (Date, Date) {
  to = @to else today
  from = @from else pace.first_day_of_three_years(to)
  error.check(from <= to, "from can't be after to")
  (from, to)
}

pub data MoveQuery is http.Query { ready_on: Day? = none }

// Returns the first day on which they could take a home.
pub fn MoveQuery.first_day(self, today: Date) -> Date {
  claim fails
    == (@ready_on is some(day) and not 0 <= day.day_number() - today.day_number() <= 36_500)
  claim if succeeds { result == (@ready_on else today) }

  day = @ready_on else return today
  if not 0 <= time.days_between(today, day) <= forecast.lifetime_days {
    fail refusal("ready_on", "it must be 0 to 36,500 days from today")
  }

  day
}

pub data DeadlineQuery is http.Query { by: Day? = none }

// Returns the day by which they'd like a home, if they named one.
pub fn DeadlineQuery.last_day(self, ready_on: Date, today: Date) -> Date? {
  claim fails == (@by is some(day) and day < max(today, ready_on))
  claim if succeeds { result == @by }

  day = try @by
  if day < today { fail refusal("by", "it can't be before today") }
  if day < ready_on { fail refusal("by", "it can't be before you can move") }
  day
}
