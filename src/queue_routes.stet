// The routes that describe the queue, which anyone may call. Each only has query.stet check its
// inputs, and passes them to queue_replies.stet, which the proofs cover. Put any new logic there.
import server/auth
import server/http { IfSignedIn, Request }
import server/rate
import server/verbs { Verbs }
import ./calendar
import ./query { PeriodQuery, refuse_unknown_parameters }
import ./queue_replies { PaceReply, WaitsReply }
import ./state { database }
import ./wishes { Wishes }

pub fn add_routes(edit router: http.Router<Text>) {
  router.read("GET /waits", show_waits)
  router.read("GET /pace", show_pace)
}

// Each of these requests reads every rental.
type Searches {}
Searches is http.Limit { rate = rate.Rate { name: "searches", n: 600, per: 1m } }

type Searcher = IfSignedIn<Text, Searches>

fn member_of(searcher: Searcher) -> auth.Owner? { searcher.caller.map(caller => caller.owner()) }

fn show_waits(
  searcher: Searcher,
  request: Request,
  wishes: Wishes,
  period: PeriodQuery,
) -> WaitsReply {
  refuse_unknown_parameters(request, others: ["from", "to"])
  (member, today) = (member_of(searcher), calendar.date_at(Clock.now()))
  (from, to) = period.days(today)
  database.read(request, state => queue_replies.waits_for(state, member, wishes, from, to, today))
}

fn show_pace(searcher: Searcher, request: Request, wishes: Wishes) -> PaceReply {
  refuse_unknown_parameters(request)
  (member, today) = (member_of(searcher), calendar.date_at(Clock.now()))
  database.read(request, state => queue_replies.pace_for(state, member, wishes, today))
}
