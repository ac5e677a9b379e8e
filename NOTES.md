# Notes

## Open questions
- **Do pickers know which batch a stem came from?** Assumed yes: a harvest names the day its batch started. Guessing the batch would teach the varieties their own forecasts.
- **Are the growing figures right for this farm?** The spec gives none. Assumed: shoots grow above 5 °C, a batch is ready between 90% and 110% of its variety's warmth, and a cut stem can be shipped for 3 more days.
- **Should the outlook allow for losses that nobody has counted yet?** Assumed no: every growing shoot is expected until a bud count says otherwise, so an uncounted batch is a best case.
- **Which order goes short when two want the same stems?** Assumed the one that ships later.

## Rules that must always hold
1. Every shoot in a batch is growing, harvested or lost, in whole numbers.
2. Each day's warmth is credited once, and a day with no temperatures is marked as estimated.
3. The same stem is never counted toward two orders.
4. I'm never told to expect more stems than I have growing.
5. When an order falls out of reach, I'm told.
6. A run saves all of my records or none, and running it again counts nothing twice.
