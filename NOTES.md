# Notes

## Open questions
- **May someone prepare one tray of a comparison and taste another?** The spec only forbids tasting
  your own tray. But the orders are balanced, so whoever has set out five trays of six can work out
  the sixth's key, and even one key improves a guess. So here each person either prepares or tastes
  in a comparison, whichever they do first. They may do the other job in another comparison.
- **How long is a tiring session?** The spec gives no number. Here it's six trays, and an hour's rest
  ends it.
- **What would guessing "plausibly explain"?** The buyer chooses a significance level with the plan,
  and it's 0.05 if they don't. The test looks for a difference. Not finding one doesn't show that the
  coffees are alike, least of all with few trays, so the verdict never says "match".

## Rules that must always hold
1. Nobody tastes a tray that they prepared.
2. Nobody learns a tray's key before they taste it, or can work it out from other trays or the stock.
3. Within a comparison, the six cup orders are used equally often, give or take one.
4. There's no verdict until the planned number of trays has been tasted. The plan and the picks
   never change.
5. The verdict comes from exact binomial counts.
6. We never promise or pour more coffee than we have, and every gram is accounted for.
7. Nobody is given more than six trays without an hour's rest.
