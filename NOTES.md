# Notes

## Rules that must always hold
1. Every shoot in a batch is growing, harvested or lost, in whole numbers.
2. Each day's warmth is credited once, and a day with no temperatures is marked as estimated.
3. Each shipment stands alone. No stem is counted toward two, entering one never replaces or removes another, and no row of an accepted run loses its promised stems to another row.
4. I'm never told to expect more stems than are likely, and no more are likely than are growing. But no loss is taken off twice: a counted batch gets no allowance, an allowance never makes a shoot lost, and neither an allowance nor a closing gets a harvest or a count refused.
5. When a shipment falls out of reach, I'm told. An update that hides a warning never counts it as given.
6. A run saves all of my records or none, whichever variety it shows, and running it again counts nothing twice.
7. A batch harvested at under half of my guess never changes the warmth that its variety needs.
8. A variety's stems, shortfalls and cut-back days are the same with `--variety` as without it.
9. Which shipment goes short never depends on the case of a name.

## Other rules
- Shoots grow above 5 °C, a batch is ready between 90% and 110% of its variety's warmth, and a cut stem can be shipped for 3 more days.
- A harvest names the day its batch started, and the batch is never guessed.
- The last 20 batches, for warmth and for loss, go by their last harvest, and then by greenhouse, whatever its case, and start.
- A day's mean is halfway between its min and max. The day of the cut gives a shoot no warmth.
- A missing or future day gets the average warmth of the greenhouse's last 14 readings before it, or of its first 14 if none is earlier. Seasons aren't foreseen. Today doesn't count as missing.
- A batch's likely stems are spread evenly over what's left of its ready days, from tomorrow if it was harvested or counted today. Today's column includes today's harvest.
- Estimated days count toward the 90% after which a batch is listed for having no harvest or count.
- Shoots past their ready days are overdue, and cover no order. A bud count keeps them expected for 3 more days.
- A batch closes even if it has ready days left. One with more growing than harvested never closes by itself, even if it has no likely stems.
- A batch that won't have 110% of its warmth within a year of its cut is too cold, and covers no order.
- A later count or harvest can bring back shoots that were counted as lost, but never more than the batch started with.
- A cut-back gives no stems to ship, and takes none from other batches. Shoots that it destroys need a bud count.
- A variety's warmth is the average at harvest of the stems in its last 20 finished batches, with the guess counted as 100 stems. A batch that was harvested too early, or has over a quarter of its days estimated, isn't among the 20.
- `varieties` names a batch that was harvested too early however old it is, and however many of its days are estimated.
- When two shipments want the same stems, the later one goes short, and those on the same day are served and listed by name, as if in lower case (and with ß as ss, as in capitals). Each takes the oldest fresh stems first. A short shipment keeps the stems that it has, and past shipments keep theirs.
- A shipment is NEW if it wasn't short at the last update, and WORSE if it's shorter now. A short one stays listed for 7 days after its date, or until it has been reported. If it did ship and its harvest was never entered, later shipments then count on those stems with no warning.
- An update that hides a shipment's variety counts as its last update only if the shipment has gained ground. So a hidden one that recovers, wholly or partly, is news when it falls back.
- A shipment that's more than a crop away is threatened, since none of its shoots is growing yet. It's NEW when it's entered, and nothing marks the last day on which a cut could still cover it.
- Cut-back days are given for each greenhouse and variety that was cut in the past year.
- A cut needs a known variety and a greenhouse with at least one reading. Temperatures, cuts and counts can't be dated after today, so `--today` can't go back before the latest of them.
- One run can't give a record two values, or list the same cut or shipment twice, unless both rows have 0 stems. A cut of 0 stems removes it. Any other row that has only some of its values is refused.
- Names match whatever their case, and keep their first spelling. So does the name after `--variety`, which has to be a variety that's known once the run's sheets have been entered.
- Years run from 1900 to 2999, temperatures from -50 to 70 °C with up to two decimal places, a guess from 1 to 25,000, and a row's stems to a billion.
- An update whose outlook can't be printed saves nothing. If only its closing "Records saved" lines can't be, it has saved, though it exits with 1.
