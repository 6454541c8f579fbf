# Notes
There are no open questions. README.md explains the words that are used here.

## Rules that must always hold
1. Nobody tastes a tray that they prepared.
2. Nobody learns a tray's key before they taste it. Nothing that a taster is sent while a comparison
   is open depends on its keys, be it a tray, the panel, the stock or a refusal. The secrecy stops at
   what rule 3 gives away: whoever knows some keys can rule those orders out for the rest of that run
   of six trays.
3. Within a comparison, the six cup orders are used equally often, give or take one.
4. There's no verdict until the planned number of trays has been tasted. The plan and the picks
   never change.
5. The verdict comes from exact binomial counts. It calls a delivery a match exactly when no
   difference is found, and the score is within the tolerance that was planned.
6. A plan made as advised never ends inconclusive.
7. We never promise or pour more coffee than we have, and every gram is accounted for.
8. No new coffee has the name of another of its kind, ignoring case and spaces at either end. Twins
   in older data work as any other coffees do.
9. People prepare and taste only in their own name, and only with that duty.
10. Nobody is given more than six trays without an hour's rest. No change lowers a session's count
    before that hour is over, or starts the hour early.
11. Nobody is given more of a comparison's trays than its `trays_per_taster`. Each tray that they
    claim counts, even if it's discarded or remade, and resting doesn't clear the count. A claim
    beyond it gets `had_your_share`, and costs nothing of their session.
12. Nobody discards a tray that they hold to taste, even if they're a buyer. A preparer may discard
    their own tray until a taster claims it, and a buyer may discard any other that hasn't been tasted.
13. A remake has the order of the tray that it replaces, so it never goes to a taster who held that
    tray. They get another, or `held_before` if no other is ready. (A remake in the oldest data has no
    record of who that was, so rule 11 and the panel miss that tray too.) A remake within a plan's
    `spare_trays` is never short of coffee. One beyond them sets aside two more cups of each coffee,
    and is refused if they're short.
14. Only a finished comparison's panel has `correct`, and it agrees with the verdict. In a buyer's
    list, `picks` add up to the planned trays, `correct` adds up to the verdict's, and the rows with a
    pick are as many as its `tasters`.
15. Only a buyer is sent someone else's row of a panel.
16. Only the admin sets someone else's password. A replaced password, or a token from before it was
    replaced, lets nobody in.

## Other rules
**Accounts**
- A password has at least 8 characters and at most 4,096 bytes, and isn't a common one or the member's
  own name. That goes for the admin's too.
- A wrong `old_password` gets 403 `bad_password`, and either route gets 403 `set_at_start` for the
  admin's account. Setting the password that someone already has ends their tokens too.
- A server with no accounts doesn't start if the admin's name or password is bad. No server starts if
  it can't save a new admin or password.
- The admin has no duties unless they give themselves some.
- Accounts, coffees and comparisons are never deleted.

**Coffee**
- Names are compared by Unicode's default case folding, so `ß` is `ss`, but the Turkish `ı` isn't `I`.
  An accented letter is the same whether it's typed as one character or two.
- Grams have two decimal places. A cup takes up to 1,000, and a coffee up to a thousand tonnes.
- Planning sets aside enough of both coffees for any keys, and is refused if they're short. That's
  nine cups of each for six trays. `grams_left` is what's free for other plans or to write off.
- A tray's coffee counts as poured once a preparer claims it, even if it's discarded. But cups move
  from `grams_set_aside` to `grams_used` only when their comparison finishes or is canceled, since a
  running total would give keys away.

**Plans and advice**
- A plan is refused if even a perfect score couldn't reach its significance, as with two trays at
  0.05, or if it has a tolerance and even none right wouldn't be within it.
- The significance and the miss risk are from 0.001 to 0.5, with three decimals. A tolerance is from
  0.01 to 0.99, with two, and `trays_per_taster` is from 1 to 500. A miss risk without a tolerance is
  refused.
- Advice doesn't look at the stock, and allows for no remakes but its `spare_trays`.
- A delivery's history has all its comparisons, newest first, whatever their sample or status. A blank
  `?delivery_id=` filters nothing, like a blank `?status=`.

**Trays and tasters**
- Each person either prepares or tastes in a comparison, whichever they do first. They may do the
  other job in another comparison.
- Codes have three digits. They're different within a tray, and may come up again on another. A
  comparison never uses a tray's number twice.
- Trays are remade last, as often as it takes, and no buyer has to agree. Each has new codes and a new
  number, and takes the discarded tray's place in the list.
- A taster can't choose a tray, and holds one at a time. Claims don't expire.
- `had_your_share` comes after `closed`, and before `nothing_to_taste`, `held_before`,
  `already_tasting` and `needs_rest`.
- A session spans all comparisons. A tray counts toward it even if it's discarded or canceled, and the
  hour's rest starts when the last tray is put down.
- Once a comparison has finished, the trays that someone can list show their keys and picks. Until
  then, or if it's canceled, only a tray's preparer sees its key, and only its taster sees its pick.
