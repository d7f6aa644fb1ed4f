# Reviews

## 2027-01-09, of 7ddc849
A *run* at *J* is one home at each of *a* = 0, 10, … 1,090 days ago, whose winner joined *J* + *a*/2
days ago. A *stuck run* at *J* has the same days, and its winners all joined *J* days ago. Ranges and
`ready_on` are in days from today, which was 2027-01-09.

### Bugs
**1. A `ready_on` can take away a range that it shouldn't touch, and say `not_catching_up`.**

Input: one district with four runs, and an applicant who was born on 2004-03-01 and joined 1,000 days
ago.
- A run at 1,200 with `max_age` 22.
- A run at 1,200 with `max_age` 23.
- A stuck run at 1,600 with `max_age` 30.
- An unrestricted run at 1,400.

| /me/forecast, `ready_on` | `standing` | Range | `days_behind` | `rentals` |
|-|-|-|-|-|
| none, 52 or 416 | `catching_up` | 612 to 946 | 490 | 110 |
| 417, 500, 612, 2,000 or 2,972 | **`not_catching_up`** | **none** | 600 | 220 |
| 2,973 | `catching_up` | 2,973 to 2,973 | 490 | 110 |

Right answer: with 417, 500 or 612, the same reply as with none. With 2,000 or 2,972, that reply with
both dates on `ready_on`. The range rests on the unrestricted homes alone, which the applicant never
outgrows. The ticket only moves a date that falls before `ready_on`, and README.md says that
`ready_on` "changes only a range's dates if the applicant will still qualify for its homes then". This
isn't the open question in NOTES.md, which is about a range whose own homes are outgrown.

/me/options does it too. Give the last run `max_age` 35, so that all four are one youth queue. With
`by` 1,000 its row is `likely`, and it's in `elsewhere` for a search of another district's youth
homes. Add `ready_on` 500, and the row is `not_catching_up` and `unknown`, and gone from `elsewhere`.

It doesn't take a stuck run. I made up advancing queues with scattered winners, each a mix of
`max_age` 22, 25, 30 and none, for an applicant of 22. In a model of the program, a `ready_on` of 400
or 1,500 changed more than the dates of about 1 range in 40, though its homes were still open then.
I tried six of those on the server, and each lost its range.

**2. A 400 from /waits names the wrong one of two faults (slight).**
`/waits?from=2026-01-01&to=2025-01-01&foo=1` names `foo`. It should say that `from` can't be after
`to`, since NOTES.md has a bad value named before an unknown parameter.

### For the owner to decide
These follow README.md or NOTES.md, but could hurt a user. The applicant joined 3,000 days ago, unless
a case says otherwise.

1. **Joining earlier can turn a range into `not_catching_up`.** Take bug 1's applicant and homes,
   without the `max_age` 23 run, and no `ready_on`. Having joined 1,000 days ago gives `catching_up`,
   612 to 946. Having joined 1,100 days ago gives `not_catching_up`, and no range.
2. **Homes that close before `ready_on` can still say `not_catching_up`.** Two stuck runs at 3,600
   with `max_age` 25, an unrestricted run at 3,400, and an applicant born on 2002-03-01. With
   `ready_on` 700, when they're 26, it's `not_catching_up`. The homes that they could take then give
   700 to 946, as `kind=ordinary` shows.
3. **They can also hide other districts** (the second open question in NOTES.md). The same applicant
   asks about a district that has a stuck run at 2,500 with `max_age` 25. With `ready_on` 1,000, the
   row is `ahead`, though it closes 584 days before that, and `elsewhere` is empty.
4. **So can a queue that has moved away from them.** On a run's days, the winners of the last 17 homes
   joined 3,500 days ago, and the earlier ones 2,800. They could have won nothing for 170 days, yet
   they're `ahead`, and `elsewhere` is empty.
5. **Homes that open by `ready_on` aren't shown.** Someone who turns 55 in 51 days, with `ready_on`
   365, gets no row for a run at 2,000 with `min_age` 55, where they'd be far ahead.
6. **A student is taken to stay one.** With `ready_on` and `by` ten years away, a students-only run at
   2,000 is `likely`. Someone who can't move until their studies end would be misled.
7. **A queue that they'd outgrow late in its range looks empty.** A run at 3,400 with `max_age` 25,
   which is open to them for 873 days, would give 612 to 946. They get `too_few_rentals`.
8. **A quiet queue is taken to have kept moving.** One home at each of *a* = 181, 191, … 1,081, whose
   winner joined 2,990 + *a* days ago, gives 0 to 39 days to someone who could have won none of them.
9. **Tied districts aren't in Swedish order.** Älvsjö comes before Årsta. `ready_on` makes ties
   common, and they can decide which three are in `elsewhere`.
10. **Anyone who joins can load the server.** On 250,000 rentals with ten age limits, one account's 64
    forecasts at once took 4.5 GB for 30 s, and a guest's /pace went from 0.4 s to 2 s or more.

### Also tried, with no bug found
- The ticket's cases 1 to 3 in part, and the edges of `ready_on`, `by`, `offset` and `limit`.
- Misspelled, repeated, empty and badly encoded parameters and fields, odd districts and names, and
  dates from 1900 to 9999.
- 792 forecasts on scattered queues with age limits, against a separate model of the program's rules.
  Each row of /me/options against /me/forecast, and the medians and `days_per_year` of those queues.
- Guests and members on others' routes, another landlord's cursor, and a stranger who takes the name
  of a landlord or an admin who has left.
- 250,000 rentals, where each search took under 3 s. Twenty callers at once for a quota's last place.
- A kill and restart, also just after a landlord left. A second server on the same data, and a data
  file that had lost writes, were both refused.
