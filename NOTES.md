# Notes

## Rules that must always hold
1. **Had I joined earlier,** I'd be shown no fewer homes that I could have won, in all or in any row
   of /me/options. I'd lose no range either, unless I'd be `ahead` in a set of homes that gives
   none. That can happen even if I'm `ahead` already.
2. **A wait** is the exact number of calendar days from joining to renting.
3. **A restricted home** never counts for me, or gives me a row, unless I qualify for it. For a past
   home, that's on the day that it was rented. For a forecast, it's from today until my `ready_on`,
   and until the last date that I'm shown. For everything else, it's today. `rentals_restricted`
   only tells me how many other homes there were.
4. **I'm told no more than the rentals show.** I'm never given a date when the evidence is thin, or
   when the winning date isn't advancing or `may_have_stopped`. The evidence is always thin if the
   last year's rentals, or those of the two years before, fall on fewer than ten days, or if nothing
   has been let for 182 days. Any standstill withholds the date, but only a sharp one makes me
   `not_catching_up`.
5. **A crowded day's rentals** never count toward a trend, standing or range.
6. **`ready_on`.** I'm never shown a predicted date before it. If I'd still qualify for a range's
   homes on that day, it changes only that range's dates, and one of today is the same as none.
7. **The rows of /me/options.** Each of my homes is in exactly one, and a row's forecast never
   differs from /me/forecast for that district and kind, with the same `ready_on`.
8. **A queue with no range** never gives me a chance other than `unknown`, and never appears in
   `elsewhere`.
9. **Being `ahead`** in a queue empties `elsewhere` only if one of its homes was let under 182 days
   ago.
10. **The compromise** that I'm offered really opens a home, costs me none, and no smaller one would
    do. It never changes the kinds that I wished for, and draws only on homes of those kinds.
11. **Only an approved landlord's rentals** count, a resent one counts once, and nobody else can
    change them.
12. **My details are mine.** Nobody else can see or change my joining date, age or income.
13. **A replaced admin** can never approve, suspend or list landlords.

## Other rules

### Days and figures
- A day begins at midnight in Stockholm. Periods are counted back from today, in years of 365 days.
- A median or a quartile is always a real winner's figure. Of two middle ones, it's the lower.
- A rental doesn't say how a tie was settled, so someone who joined on the winner's own day isn't
  told that they could have won.
- `out_of` in /me/homes counts the homes that met the wishes and that the applicant qualified for.
- A row's `last_year` takes the homes that the applicant qualifies for today, and its
  `could_have_won` also asks that they did on the day of the rental. So it can be lower than
  /me/homes gives for that year, which also counts homes that they've outgrown since.
- Of compromises that have the same price, the one that opens most homes is offered.

### Qualifying
- Only age changes with the day. Income, studies and household are taken as they were last given.
- Someone who was born on 29 February gets older on 1 March in other years.
- An income or a household size that wasn't given meets no limit that could exclude anyone.
- A maximum is a restriction however high it is, so `max_age` 150 hides a home from a guest.

### Queries
- Districts are matched without regard to case, or to spaces of any kind at either end, and are
  shown in lower case. A no-break space inside a name makes another district. A query that names one
  twice gets 400.
- A kind has to be written in lower case.
- An empty `by`, `from` or `to` is the same as none.
- A search's 400 names one fault: a bad value if there is one, and otherwise the first parameter
  that the route doesn't take. But /waits names an unknown parameter before a `from` that's after
  `to`. A bad `ready_on` is named before a `by` that's too early.
- A search gives a guest's 401 before any 400, and a 400 before the 404 for having saved no details.

### Landlords and admins
- A reference is 1 to 64 letters, digits, - or _.
- A rental has no address, so a home that's posted under two references, or by two landlords, counts
  twice.
- Dates before 1900 are refused with 400, and a rental that's dated in the future with 409.
- A suspended landlord's rentals are kept, and count again if they're approved again. Meanwhile they
  can list and withdraw them.
- A landlord who deletes their account has their rentals count for a moment after the reply, until a
  background job has removed their approval.
- An admin who deletes their account isn't added back. Start the server with a new ADMIN_NAME.
- Data from an earlier version may have several admins. They all stay until a start adds another.

### Limits
- A landlord may have 50,000 rentals, an address may call /waits and /pace 600 times a minute, and
  an account may have 64 requests open at once. /me's searches have no rate limit, so with 250,000
  rentals, one account's 64 forecasts at once can take 5 GB.
