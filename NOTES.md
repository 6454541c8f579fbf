# Notes

## Open questions
- Is it all right that the admin has to log in again once, after the upgrade? The ticket keeps their
  tokens if the password is the same. But a start can't read the hash that server/members keeps, so
  it compares with one of its own, which older data doesn't have. The first start with both settings
  therefore counts the password as changed, since guessing the other way would break rule 15.

## Rules that must always hold
1. Nobody tastes a tray that they prepared.
2. Nobody learns a tray's key before they taste it. Nothing that a taster is sent while a comparison
   is open depends on its keys, be it a tray, the panel, the stock or a refusal, and nobody is given
   the remake of a tray that they've held. The secrecy stops at what rule 3 gives away: whoever tells
   some keys by taste, or sees them, can rule those orders out for the rest of that run of six trays.
3. Within a comparison, the six cup orders are used equally often, give or take one.
4. There's no verdict until the planned number of trays has been tasted. The plan and the picks
   never change.
5. The verdict comes from exact binomial counts.
6. We never promise or pour more coffee than we have, and every gram is accounted for.
7. Nobody is given more than six trays without an hour's rest. No change lowers a session's count
   before that hour is over, or starts the hour early.
8. People prepare and taste only in their own name, and only with that duty.
9. A delivery is called a match exactly when all its planned trays are tasted, no difference is found,
   and exact counts put the score within the tolerance that was planned.
10. Nobody is given more of a comparison's trays than its `trays_per_taster`.
11. A plan made as advised never ends inconclusive.
12. A finished comparison's panel agrees with its verdict. In a buyer's list, `picks` add up to the
    planned trays, `correct` adds up to the verdict's, and the rows with a pick are as many as its
    `tasters`.
13. Only a buyer is sent someone else's row of a panel.
14. Nobody discards a tray that they hold to taste, even if they're a buyer.
15. Only the admin sets someone else's password. A replaced password, or a token from before it was
    replaced, lets nobody in.
16. A remake within a plan's `spare_trays` is never short of coffee.
17. No new coffee has the name of another of its kind, ignoring case and spaces at either end. Twins
    from before this rule stay, and work as any others do.
18. Only a finished comparison's panel has `correct`. An open or canceled one has it for nobody.

## Other rules
- A plan is refused if even a perfect score couldn't reach its significance, as with two trays at
  0.05, or if it has a tolerance and even none right wouldn't be within it.
- The significance and the miss risk are from 0.001 to 0.5, with three decimals, and are 0.05 and 0.1
  by default. A tolerance is from 0.01 to 0.99, with two. A miss risk without a tolerance is refused.
- Advice gives the fewest trays at which no score is inconclusive. A few more trays can bring an
  inconclusive score back. Advice doesn't look at the stock, and allows for no remakes but its
  `spare_trays`.
- Each person either prepares or tastes in a comparison, whichever they do first. They may do the
  other job in another comparison.
- Coffees' names are compared by Unicode's default case folding, so `ß` is `ss`, but the Turkish `ı`
  isn't `I`. An accented letter is the same whether it's typed as one character or two.
- Grams have two decimal places. A cup takes up to 1,000, and a coffee up to a thousand tonnes.
- Planning sets aside enough of both coffees for any keys, and is refused if they're short. That's
  nine cups of each for six trays, and two for each spare. `grams_left` is what's free for other plans
  or to write off.
- Cups move from `grams_set_aside` to `grams_used` only when their comparison finishes or is canceled,
  since a running total would give keys away. What wasn't poured then goes back to `grams_left`.
- A tray's coffee counts as poured once a preparer claims it, even if it's discarded.
- A tray's holder is its preparer until a taster claims it. Claims don't expire, so a buyer discards
  an abandoned tray. If its taster is a buyer, that takes another one. A tasted tray can't be
  discarded.
- Remakes are unlimited, and no buyer has to agree to one.
- A remake comes after all the other trays have been claimed. It has the same order, new codes and a
  new number, and takes the discarded tray's place in the list. Once the spares are used up, claiming
  it sets aside two more cups of each coffee, and is refused if they're short.
- A remake never goes to a taster who held a tray that it replaces, since they may have seen its key.
  They get another tray, or `held_before` if no other is ready, so finishing then takes a second
  taster. A remake that was claimed before this rule came in has no record of who that was.
- Codes have three digits. They're different within a tray, and may come up again on another.
- A taster can't choose a tray, and holds one at a time. They may taste several in one comparison, up
  to its `trays_per_taster` (1 to 500) if it has one.
- Each tray that a taster claims counts toward that limit, even if it's discarded or remade, and resting
  doesn't clear the count. A claim beyond it gets `had_your_share`, and costs nothing of their session.
  That comes after `closed`, and before `nothing_to_taste`, `held_before`, `already_tasting` and
  `needs_rest`.
- A verdict's `tasters` counts those who made its picks, and not someone whose trays were all discarded.
- A panel has a row for everyone who has claimed a tray to taste, even if they've since lost that duty.
  Its `trays_given` is the count for `trays_per_taster`, so it misses a tray whose remake has no record
  of who held it, and can then be 0.
- A delivery's history has all its comparisons, newest first, whatever their sample or status. A blank
  `?delivery_id=` filters nothing, like a blank `?status=`.
- A session spans all comparisons. A tray counts toward it even if it's discarded or canceled, and the
  hour's rest starts when the last tray is put down.
- Once a comparison has finished, the trays that someone can list show their keys and picks. A
  canceled one never shows anyone else's.
- A server with no accounts doesn't start if the admin's name or password is bad. No server starts if
  it can't save a new admin or password.
- A password has at least 8 characters and at most 4,096 bytes, and isn't a common one or the member's
  own name. That goes for the admin's too.
- A wrong `old_password` gets 403 `bad_password`, and either route gets 403 `set_at_start` for the
  admin's account. Setting the password that someone already has ends their tokens too.
- The admin has no duties unless they give themselves some. Accounts, coffees and comparisons are never
  deleted.
