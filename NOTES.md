# Notes

## Open questions
- **Is it all right that the balance gives clues to the keys?** The spec asks both for secret keys and
  for orders that are used equally often, and the two pull apart. Here the balance holds after every
  claim, so trays 1 to 6, 7 to 12 and so on each have all six orders, and a taster sees the numbers.
  Someone who is sure of five keys in a run knows the sixth, and each one improves a guess. Blind
  guesses gain too, so **identical coffees can be called different more often than the significance
  allows.** If the picks go left, middle, right and round again, that happens up to 6.7% of the time
  at 0.05, 1.7% at 0.01 and 0.37% at 0.001. More trays don't cure it: it's 6.2% with 500 at 0.05.
  Picks that are made at random keep to the significance. Balancing only the whole plan would thin
  the clues in a long comparison, but not a short one, and could leave a canceled one unbalanced.
  Giving a taster one tray in each run would end them, but take six tasters. Neither is done.
- **Should remakes be limited?** There's no limit, and no buyer has to agree. So one preparer who
  keeps claiming and discarding can have nearly all of a coffee's free grams counted as poured, and a
  taster can discard each tray that they're unsure of, in place of guessing. A buyer sees how many
  were discarded, but not by whom. A limit would also stop an honest comparison with many spills.
- **May someone prepare one tray of a comparison and taste another?** The spec only forbids tasting
  your own tray. But the orders are balanced, so whoever has set out five trays of six can work out
  the sixth's key, and even one key improves a guess. So here each person either prepares or tastes
  in a comparison, whichever they do first. They may do the other job in another comparison.
- **How long is a tiring session?** The spec gives no number. Here it's six trays, and an hour's rest
  ends it.
- **What would guessing "plausibly explain"?** The buyer chooses a significance level with the plan,
  and it's 0.05 if they don't. The test looks for a difference. Not finding one doesn't show that the
  coffees are alike, least of all with few trays, so the verdict never says "match".

## Rules that must always hold
1. Nobody tastes a tray that they prepared.
2. Nobody learns a tray's key before they taste it. Nothing that a taster is sent while a comparison
   is open depends on its keys, be it a tray, the stock or a refusal, and nobody is given the remake
   of a tray that they've held. The secrecy stops at what rule 3 gives away: whoever tells some keys
   by taste, or sees them, can rule those orders out for the rest of that run of six trays.
3. Within a comparison, the six cup orders are used equally often, give or take one.
4. There's no verdict until the planned number of trays has been tasted. The plan and the picks
   never change.
5. The verdict comes from exact binomial counts.
6. We never promise or pour more coffee than we have, and every gram is accounted for.
7. Nobody is given more than six trays without an hour's rest. No change lowers a session's count
   before that hour is over, or starts the hour early.
8. People prepare and taste only in their own name, and only with that duty.

## Other rules
- A plan is refused if even a perfect score couldn't reach its significance, as with two trays at
  0.05. The significance is from 0.001 to 0.5.
- Grams have two decimal places. A cup takes up to 1,000, and a coffee up to a thousand tonnes.
- Planning sets aside enough of both coffees for any keys, and is refused if they're short. That's
  nine cups of each for six trays. `grams_left` is what's free for other plans or to write off.
- Cups move from `grams_set_aside` to `grams_used` only when their comparison finishes or is canceled,
  since a running total would give keys away. What wasn't poured then goes back to `grams_left`.
- A tray's coffee counts as poured once a preparer claims it, even if it's discarded.
- A tray's holder is its preparer until a taster claims it. Claims don't expire, so a buyer discards
  an abandoned tray. A tasted tray can't be discarded.
- A remake comes after all the other trays have been claimed. It has the same order, new codes and a
  new number, and takes the discarded tray's place in the list. Claiming it sets aside two more cups of
  each coffee, and is refused if they're short.
- A remake never goes to a taster who held a tray that it replaces, since they may have seen its key.
  They get another tray, or `held_before` if no other is ready, so finishing then takes a second
  taster. A remake that was claimed before this rule came in has no record of who that was.
- Codes have three digits. They're different within a tray, and may come up again on another.
- A taster can't choose a tray, holds one at a time, and may taste several in one comparison.
- A session spans all comparisons. A tray counts toward it even if it's discarded or canceled, and the
  hour's rest starts when the last tray is put down.
- Once a comparison has finished, the trays that someone can list show their keys and picks. A
  canceled one never shows anyone else's.
- The admin has no duties unless they give themselves some. Accounts, coffees and comparisons are never
  deleted.
