# Notes

## Rules that must always hold
1. Every shoot in a batch is growing, harvested or lost, in whole numbers.
2. Each day's warmth is credited once, and a day with no temperatures is marked as estimated.
3. Each shipment stands alone. No stem is counted toward two, entering one never replaces or removes another, and no row of an accepted run loses its promised stems to another row.
4. I'm never told to expect more stems than are likely, and no more are likely than are growing. But no loss is taken off twice: a counted batch gets no allowance, an allowance never makes a shoot lost, and neither an allowance nor a closing gets a harvest or a count refused.
5. When a shipment falls out of reach, I'm told. An update that hides a warning never counts it as given.
6. A run saves all of my records or none, whichever variety it shows, and running it again counts nothing twice.
7. A batch harvested at under half of my guess never changes the warmth that its variety needs.
8. A variety's stems, shortfalls and cut-back days are the same with `--variety` as without it.
9. Which shipment goes short never depends on the case of a name.

## Other rules

### Records
- A cut needs a known variety and a greenhouse with at least one reading, and a shipment needs a known variety. A harvest's batch is never guessed.
- Temperatures, cuts and counts can't be dated after today, so `--today` can't go back before the latest of them.
- A row that has only some of its values is refused. A lone CR in a cell counts as a line break.
- Names match whatever their case, and keep their first spelling. Varieties and greenhouses are listed with capitals first.
- Years run from 1900 to 2999, temperatures from -50 to 70 °C with up to two decimal places, a guess from 1 to 25,000, and a row's stems to a billion.
- An update whose outlook can't be printed saves nothing. If only its closing "Records saved" lines can't be, it has saved, though it exits with 1.

### Warmth and batches
- A day's mean is halfway between its min and max, and a day at or below 5 °C gives no warmth. Nor does the day of a shoot's cut.
- A missing or future day gets the average warmth of the greenhouse's last 14 readings before it, or of its first 14 if none is earlier. Estimated days count toward a batch's ready days and the still-expected list.
- A batch that was harvested or counted today has the rest of its stems expected from tomorrow.
- Once a batch has been counted, what's growing is its latest count less the later harvests. A later count or harvest can bring back shoots that were taken for lost, but never more than the batch started with.
- A batch closes even if it has ready days left. One with more growing than harvested never closes by itself, even if it has no likely stems.
- A cut-back gives no stems to ship. Cut-back days are given for each greenhouse and variety that was cut in the past year.

### Learning
- A variety's warmth is the average at harvest of the stems in its last 20 finished batches, with the guess counted as 100 stems. A batch that was harvested too early, or has over a quarter of its days estimated, isn't among the 20.
- The last 20 batches, for warmth and for loss, go by their last harvest, and then by greenhouse, whatever its case, and start.
- `varieties` names a batch that was harvested too early however old it is, and however many of its days are estimated.

### Shipments
- Shipments on the same day are served and listed by their order's name, as if in lower case (and with ß as ss, as in capitals). Each takes the oldest fresh stems first. A short shipment keeps the stems that it has, and past shipments keep theirs.
- An update that hides a shipment's variety counts as its last update only if the shipment has gained ground. So a hidden one that recovers, wholly or partly, is news when it falls back.
- A shipment that's more than a crop away is threatened, since none of its shoots is growing yet. It's NEW when it's entered, and nothing marks the last day on which a cut could still cover it.
