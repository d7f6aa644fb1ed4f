// The routes that describe the queue, which anyone may call. Each only passes its inputs to
// queue_replies.stet, which the proofs cover, so put any new logic there.
import error
import server/auth
import server/http { IfSignedIn, Request }
import server/rate
import server/verbs { Verbs }
import ./calendar
import ./pace
import ./queue_replies { PaceReply, WaitsReply }
import ./rental { Day }
import ./state { database }
import ./wishes { Wishes, refuse_unknown_parameters }

pub fn add_routes(edit router: http.Router<Text>) {
  router.read("GET /waits", show_waits)
  router.read("GET /pace", show_pace)
}

// Each of these requests reads every rental.
type Searches {}
Searches is http.Limit { rate = rate.Rate { name: "searches", n: 600, per: 1m } }

type Searcher = IfSignedIn<Text, Searches>

fn member_of(searcher: Searcher) -> auth.Owner? { searcher.caller.map(caller => caller.owner()) }

data PeriodQuery is http.Query { from: Day? = none, to: Day? = none }

fn show_waits(
  searcher: Searcher,
  request: Request,
  wishes: Wishes,
  period: PeriodQuery,
) -> WaitsReply {
  refuse_unknown_parameters(request, others: ["from", "to"])
  (member, today) = (member_of(searcher), calendar.date_at(Clock.now()))
  to = period.to else today
  from = period.from else pace.first_day_of_three_years(to)
  error.check(from <= to, "from can't be after to")
  database.read(request, state => queue_replies.waits_for(state, member, wishes, from, to, today))
}

fn show_pace(searcher: Searcher, request: Request, wishes: Wishes) -> PaceReply {
  refuse_unknown_parameters(request)
  (member, today) = (member_of(searcher), calendar.date_at(Clock.now()))
  database.read(request, state => queue_replies.pace_for(state, member, wishes, today))
}
