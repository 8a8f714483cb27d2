# Notes

## Open questions
- **Does a weekend make the old module drift too?** SPEC.md says that the 31st slips to the 28th "and stays there". That's only true if the old module steps from the previous date as it was before the weekend move, so it does. The changeover doesn't depend on this, and takes any old dates that are in order.
- **Which way does a date move off a weekend?** SPEC.md doesn't say. It goes to the Monday after, unless that's in the next month, and then to the Friday before. So no month loses its occurrence to the next.
- **What is a "last weekday"?** It may be the last day from Monday to Friday, or the last Friday (or other named day) of the month. Both are offered. The old module knows neither, and repeats the first date's day of the month.

## Rules that must always hold
1. My date comes from my original schedule. A short month or a weekend never shifts a later one.
2. I'm never due on a weekend, and I'm moved off it just as I was before.
3. Across the changeover, each of my occurrence numbers appears exactly once, and the dates stay in order.
4. The changeover never gives a second date to an occurrence that I've already had, and never moves one that I'm waiting for into the past.
5. If my schedule is frozen, I keep my old dates.
