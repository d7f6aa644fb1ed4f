# Notes

## Open questions about the spec
- Should being `ahead` empty `elsewhere` if the queue's only recent rentals are homes that the
  forecast leaves out, as outgrown or crowded? It does, since rule 13 asks about any of its homes.
- Should someone who is already `ahead`, with a range, lose it by having joined earlier? They can, if
  that makes them `ahead` in a larger set of homes that gives none. Rule 16 is taken to allow that.

## Rules that must always hold
1. Had I joined earlier, I would never be shown fewer homes that I could have won.
2. A wait is the exact number of calendar days from joining to renting.
3. A restricted home never counts for me unless I qualify for it. For a forecast, that's up to my
   `ready_on`, and for a range, up to the last date that I'm shown. `rentals_restricted` only tells me
   how many such homes there were.
4. I'm never given a date when the evidence is thin or the winning date isn't advancing. It's
   always thin if the last year's rentals, or those of the two years before, fall on fewer than ten
   days, or if nothing has been let for 182 days. Nor is it advancing if it `may_have_stopped`.
5. The compromise that I'm offered really opens a home, costs me none, and no smaller one would do.
   It never changes the kinds that I wished for, and draws only on homes of those kinds.
6. Only an approved landlord's rentals count, a resent one counts once, and nobody else can change them.
7. Nobody else can see or change my joining date, age or income.
8. I'm told `not_catching_up` only when a sharp comparison shows a standstill. One that isn't sharp
   still gives no date.
9. Each of my homes is in exactly one row of /me/options, and a row's forecast never differs from
   /me/forecast for that district and kind, with the same `ready_on`.
10. A queue with no range never gives me a chance other than `unknown`, and never appears in
    `elsewhere`.
11. No row comes from homes that I don't qualify for, and had I joined earlier, no row's
    `could_have_won` would be lower.
12. I'm never shown a predicted date before my `ready_on`, and one of today is the same as none.
13. Being `ahead` in a queue empties `elsewhere` only if one of its homes was let under 182 days ago.
14. A crowded day's rentals never count toward a trend, standing or range.
15. If I'd still qualify for a range's homes on `ready_on`, it changes only that range's dates.
16. Joining earlier never takes a range away, unless it makes me `ahead`.
17. A replaced admin can never approve, suspend or list landlords.

## Other rules
- A rental doesn't say how a tie was settled, so someone who joined on the winner's own day isn't told
  that they could have won.
- For a past home, an applicant has to qualify on the day that it was rented. For a forecast, from
  today until `ready_on` or its last date. For everything else, today. Only age changes with the day:
  income, studies and household are taken as they last gave them.
- A rental has no address, so a home that's posted under two references, or by two landlords, counts
  twice.
- A day begins at midnight in Stockholm. Periods are counted back from today, in years of 365 days.
- Someone who was born on 29 February gets older on 1 March in other years.
- An income or a household size that wasn't given meets no limit on it, except `min_income` 0 and
  `min_household` 1. A maximum is a restriction however high it is, so `max_age` 150 hides a home
  from a guest.
- Districts are matched without regard to case or surrounding spaces, and are shown in lower case.
  Any other difference, such as a no-break space, makes another district. A query that names one
  twice gets 400.
- A kind has to be written in lower case, unlike a district.
- An empty `by` is the same as none, as an empty `from` or `to` is.
- A search's 400 names one fault: a bad value if there is one, and otherwise the first parameter that
  the route doesn't take. But /waits names an unknown parameter before a `from` that's after `to`. A
  bad `ready_on` is named before a `by` that's too early.
- A median or a quartile is always a real winner's figure. Of two middle ones, it's the lower.
- An applicant is `ahead` if they joined before the last year's median winner, even if no date can
  be given. That and `days_behind` take ten rentals in that year, besides those of crowded days.
- A crowded day's rentals don't keep a trend from being `no_recent_rentals`, but do count as a recent
  rental for rule 13. Their age limits count like any other home's.
- `ready_on` adds no homes. One that the applicant is too young for today doesn't count, even if
  they'll be old enough by then.
- A row's `last_year` takes the homes that the applicant qualifies for today, and its
  `could_have_won` also asks that they did on the day of the rental. So it can be lower than
  /me/homes gives for that year, which also counts homes that they've outgrown since.
- Of compromises that have the same price, the one that opens most homes is offered.
- `out_of` in /me/homes counts the homes that met the wishes and that the applicant qualified for.
- A suspended landlord's rentals are kept, and count again if they're approved again. Meanwhile they
  can list and withdraw them.
- A landlord who deletes their account has their rentals count for a moment after the reply, until a
  background job has removed their approval.
- An admin who deletes their account isn't added back. Start the server with a new ADMIN_NAME.
- Data from an earlier version may have several admins. They all stay until a start adds another.
- A reference is 1 to 64 letters, digits, - or _.
- Dates before 1900 are refused with 400, and a rental that's dated in the future with 409.
- A landlord may have 50,000 rentals, an address may call /waits and /pace 600 times a minute, and
  an account may have 64 requests open at once. /me's searches have no rate limit, so with 250,000
  rentals, one account's 64 forecasts at once can take 5 GB.
