# Reviews

## 2027-01-09, of 7ddc849
A *run* at *J* is one home at each of *a* = 0, 10, … 1,090 days ago, whose winner joined *J* + *a*/2
days ago. A *stuck run* at *J* has the same days, and its winners all joined *J* days ago. Ranges and
`ready_on` are in days from today, which was 2027-01-09.

### Bugs
**1. A `ready_on` can take away a range that it shouldn't touch, and say `not_catching_up`.**

Input: one district with four runs, and an applicant who was born on 2004-03-01 and joined 1,000 days
ago.
- A run at 1,200 with `max_age` 22.
- A run at 1,200 with `max_age` 23.
- A stuck run at 1,600 with `max_age` 30.
- An unrestricted run at 1,400.

| /me/forecast, `ready_on` | `standing` | Range | `days_behind` | `rentals` |
|-|-|-|-|-|
| none, 52 or 416 | `catching_up` | 612 to 946 | 490 | 110 |
| 417, 500, 612, 2,000 or 2,972 | **`not_catching_up`** | **none** | 600 | 220 |
| 2,973 | `catching_up` | 2,973 to 2,973 | 490 | 110 |

Right answer: with 417, 500 or 612, the same reply as with none. With 2,000 or 2,972, that reply with
both dates on `ready_on`. The range rests on the unrestricted homes alone, which the applicant never
outgrows. The ticket only moves a date that falls before `ready_on`, and README.md says that
`ready_on` "changes only a range's dates if the applicant will still qualify for its homes then". This
isn't the open question in NOTES.md, which is about a range whose own homes are outgrown.

/me/options does it too. Give the last run `max_age` 35, so that all four are one youth queue. With
`by` 1,000 its row is `likely`, and it's in `elsewhere` for a search of another district's youth
homes. Add `ready_on` 500, and the row is `not_catching_up` and `unknown`, and gone from `elsewhere`.

It doesn't take a stuck run. I made up advancing queues with scattered winners, each a mix of
`max_age` 22, 25, 30 and none, for an applicant of 22. In a model of the program, a `ready_on` of 400
or 1,500 changed more than the dates of about 1 range in 40, though its homes were still open then.
I tried six of those on the server, and each lost its range.

**2. A 400 from /waits names the wrong one of two faults (slight).**
`/waits?from=2026-01-01&to=2025-01-01&foo=1` names `foo`. It should say that `from` can't be after
`to`, since NOTES.md has a bad value named before an unknown parameter.

### For the owner to decide
These follow README.md or NOTES.md, but could hurt a user. The applicant joined 3,000 days ago, unless
a case says otherwise.

1. **Joining earlier can turn a range into `not_catching_up`.** Take bug 1's applicant and homes,
   without the `max_age` 23 run, and no `ready_on`. Having joined 1,000 days ago gives `catching_up`,
   612 to 946. Having joined 1,100 days ago gives `not_catching_up`, and no range.
2. **Homes that close before `ready_on` can still say `not_catching_up`.** Two stuck runs at 3,600
   with `max_age` 25, an unrestricted run at 3,400, and an applicant born on 2002-03-01. With
   `ready_on` 700, when they're 26, it's `not_catching_up`. The homes that they could take then give
   700 to 946, as `kind=ordinary` shows.
3. **They can also hide other districts** (the second open question in NOTES.md). The same applicant
   asks about a district that has a stuck run at 2,500 with `max_age` 25. With `ready_on` 1,000, the
   row is `ahead`, though it closes 584 days before that, and `elsewhere` is empty.
4. **So can a queue that has moved away from them.** On a run's days, the winners of the last 17 homes
   joined 3,500 days ago, and the earlier ones 2,800. They could have won nothing for 170 days, yet
   they're `ahead`, and `elsewhere` is empty.
5. **Homes that open by `ready_on` aren't shown.** Someone who turns 55 in 51 days, with `ready_on`
   365, gets no row for a run at 2,000 with `min_age` 55, where they'd be far ahead.
6. **A student is taken to stay one.** With `ready_on` and `by` ten years away, a students-only run at
   2,000 is `likely`. Someone who can't move until their studies end would be misled.
7. **A queue that they'd outgrow late in its range looks empty.** A run at 3,400 with `max_age` 25,
   which is open to them for 873 days, would give 612 to 946. They get `too_few_rentals`.
8. **A quiet queue is taken to have kept moving.** One home at each of *a* = 181, 191, … 1,081, whose
   winner joined 2,990 + *a* days ago, gives 0 to 39 days to someone who could have won none of them.
9. **Tied districts aren't in Swedish order.** Älvsjö comes before Årsta. `ready_on` makes ties
   common, and they can decide which three are in `elsewhere`.
10. **Anyone who joins can load the server.** On 250,000 rentals with ten age limits, one account's 64
    forecasts at once took 4.5 GB for 30 s, and a guest's /pace went from 0.4 s to 2 s or more.

### Also tried, with no bug found
- The ticket's cases 1 to 3 in part, and the edges of `ready_on`, `by`, `offset` and `limit`.
- Misspelled, repeated, empty and badly encoded parameters and fields, odd districts and names, and
  dates from 1900 to 9999.
- 792 forecasts on scattered queues with age limits, against a separate model of the program's rules.
  Each row of /me/options against /me/forecast, and the medians and `days_per_year` of those queues.
- Guests and members on others' routes, another landlord's cursor, and a stranger who takes the name
  of a landlord or an admin who has left.
- 250,000 rentals, where each search took under 3 s. Twenty callers at once for a quota's last place.
- A kill and restart, also just after a landlord left. A second server on the same data, and a data
  file that had lost writes, were both refused.

## 2027-01-09, of 6076468
A second look, where the review above didn't go. Runs and ranges are as it defines them, and the
applicant joined 3,000 days ago. The code hasn't changed since, so its two bugs still stand.

### Bugs
**1. A queue that has stopped gets a far sooner range than one that still moves, and is recommended
over it.**

Input: four districts, each with one unrestricted home at each of *a* = 0, 10, … 1,090 days ago. In
all four, the winners from *a* = 150 on joined 3,100 + (*a* − 150)/2 days ago. They differ only in the
last 15 homes. Ask /me/options, with `by` 365.

| District | Its last 15 winners joined, in days ago | Range | `slowest` | `chance` |
|-|-|-|-|-|
| steady | 3,100 − (150 − *a*)/2 | 0 to 86 | 159 | `likely` |
| slow | 3,100 − (150 − *a*)/10 | 0 to 1,947 | 19 | `possible` |
| crawl | 3,100 − (150 − *a*)/50, with the quotient rounded down | 0 to 10,454 | 3 | `possible` |
| stopped | 3,100, all of them | **0 to 86** | **159** | **`likely`** |

/me/options?district=slow has stopped in `elsewhere`, with `days_saved` 1,861. Yet in stopped, the
last 16 winners joined on the very same day, 100 days before the applicant, and no home was easier to
win than in slow. A queue that has gone *backward* is recommended too, saving 1,838: its winners joined
3,100 + (*a* − 130)/2 days ago from *a* = 130 on, and 3,100 + (130 − *a*)/10 since.

Right answer: no range for stopped, since SPEC.md gives no date when the winning date isn't advancing.
Failing that, a range that ends no sooner than crawl's, and no place in slow's `elsewhere`. README.md
says that "a recent slowdown puts its end later", but here the worst slowdown has no effect at all.
The reply does follow the detailed rule under "The pace", so the rule is at fault. README.md warns
that a standstill can be missed, but not that it's then ranked above a queue that moves.

It's a narrow case. With a home every 3 to 21 days, it showed only when the stop was 140 to 160 days
old. Of 100 made-up pairs that stopped or slowed 120 to 240 days ago, with winners scattered by 10
days, the stopped one's range was under half as long in 21. With a scatter of 30 or 100 days, in none.

### For the owner to decide
These follow README.md or NOTES.md, but could hurt a user. A run at 3,400 alone gives 612 to 946.

1. **One building that's let in a day can decide the whole forecast.** To a run at 3,400, add 40 homes
   let 30 days ago to winners who joined 1,000 days ago, as for a new building that few want. It's then
   `ahead`, 0 to 0, and `likely` by today, at a `typical` 1,441 days a year. It's first in `elsewhere`
   for a run at 4,000, saving 2,321 days. The applicant could have won no other home there. If the 40
   were let 300 days ago, they're still `ahead`, and `elsewhere` is empty. If the 40 winners joined
   6,000 days ago, it's `not_catching_up`.
2. **A new district can also look like a standstill.** Beside a run at 3,400, another district has two
   copies of the latest 18 homes of a run at 6,000. Wishing for both gives `not_catching_up`, though
   the date advances in each. README.md only warns of the opposite, which I saw too: a stuck run at
   4,000, beside two copies of the latest 37 homes of a run at 3,400, gives 360 to 1,431.
3. **A limit that nearly everyone meets hides a home.** If a landlord posts `min_age` 18, guests see
   none of those homes, and aren't told. A run at 5,000 with that limit, and one unrestricted home
   with a wait of 95 days, give a guest a median of 0.3 years, and a member 12.9. Likewise, `min_income`
   0 or `min_household` 1 hides a home from a member who left that optional field out.
4. **An admin can't be removed by another, or change their password.** After a restart with a new
   ADMIN_PASSWORD, the old one still works, and the new one doesn't. After one with a new ADMIN_NAME,
   the old admin can still suspend a landlord. No route changes anyone's password.
5. **A queue that has opened up is still `unlikely`.** In a run at 4,000, take the latest nine homes
   from a run at 2,500. The applicant could have won all nine, but gets 1,676 to 2,321, and is sent
   `elsewhere` to "save" 1,375 days.
6. **A gap in the rentals hides a year's standstill.** Homes at *a* = 370, 380, … 1,090 had winners
   who joined 3,100 + (*a* − 370)/2 days ago. Ten more, at *a* = 0, 9, … 81, all had winners who joined
   3,100 days ago. That gives `catching_up`, 301 to 596.

### Also tried, with no bug found
- 1,750 made-up applicants and wishes, on 1 to 2,500 rentals, against a separate model of README.md:
  all of /waits, the years of /pace, every page of /me/homes, the compromises and their ties, and the
  order, pages and `elsewhere` of /me/options. Each offer, copied into a query, opened what it said.
- 1,000 forecasts and options without `ready_on`, and with today, against a build of 4a5a032. Only
  `elsewhere` differed, for someone who was `ahead`. Data that bd938ff saved opens unchanged.
- Numbers and dates in odd forms, nulls, repeated fields, encoded parameter names, and cookies.
- A data folder that's reached by a link, or is moved, removed or overwritten while in use, and a limit
  on file size. Each worked, or ended in a refusal. Twelve kills during 87,000 corrections lost none.
- On 50,000 rentals: wishing for 2,000 districts, paging while withdrawing, and a landlord who leaves
  while posting. A member whose name is later set as ADMIN_NAME doesn't become an admin.
