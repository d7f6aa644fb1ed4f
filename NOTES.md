# Notes

## Open questions about the spec
- **Who is a landlord?** Invented rentals would mislead everyone, so an admin approves each landlord.
- **Does a tie win?** A rental doesn't say how a tie was settled, so someone who joined on the
  winner's own day isn't told that they could have won.
- **When must someone qualify?** For a past home, on the day that it was rented. For a prediction,
  from today until the last predicted date. For everything else, today. Only age changes with the
  day: income, studies and household are taken as the applicant last gave them.
- **What is thin evidence?** The spec gives no numbers. README.md has the ones that were chosen.
- **Which compromise is smallest?** Rent, size and district have no common unit, so each is priced
  in kronor a month, at rates that are a guess.

## Rules that must always hold
1. Had I joined earlier, I would never be shown fewer homes that I could have won.
2. A wait is the exact number of calendar days from joining to renting.
3. A restricted home never counts for me unless I qualify for it.
4. I'm never given a date when the evidence is thin or the winning date isn't advancing.
5. The compromise that I'm offered really opens a home, costs me none, and no smaller one would do.
6. Only an approved landlord's rentals count, each counts once, and nobody else can change them.
7. Nobody else can see or change my joining date, age or income.
