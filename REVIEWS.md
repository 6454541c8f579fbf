# Reviews

## 2027-01-07, at 5c070a8
**No bug found.** All of this was tried on the built server:
- About 36,000 random requests by people with mixed and changing duties, with 36 kills, against a
  separate model. Refusals, trays, keys, panels, stock, sessions and verdicts all agreed. So did 60
  sets of advice, and README.md's examples and percentages hold.
- Strangers and wrong duties, repeated requests (also after a restart, and with someone else's
  `Idempotency-Key`), races for a tray, for both jobs and for the last coffee, and kills during writes.
- The edges of grams, plans and paging, and odd names. Two comparisons of 500 trays, with none and all
  right, took at most 20 ms a tray. A list of 200 open ones took 78 ms.
- Data files cut short, changed, missing or behind a link, and a second server on the same folder. It
  either refused to start or listed the comparisons unchanged. Data from a028c68 opened unchanged too.

The hour's rest wasn't waited out. That was left to its proof and its tests.

### For the owner to decide
These are gaps that README.md or NOTES.md names, and that could hurt a user. The worst come first.
1. **Should a taster be able to discard a tray without a buyer?** It lets them skip the guess that the
   counts rely on. In a plan of 6 trays at tolerance 0.6, 30 tasters each claimed a tray. One in five
   picked the odd cup, and the rest discarded theirs, as someone who's unsure might. The verdict was
   `different`, with 6 of 6 and a `p_value` of 0.0014, though a lot that one in five can tell is well
   within that tolerance. The only sign is `progress.discarded`, 24.
2. **Should a plan keep coffee for remakes?** With just the advised 660 g, 52 of 53 trays were tasted
   and the last was discarded. Its remake got `not_enough_coffee`. Unless more of that sample exists,
   all that's left is to cancel, and the 52 picks give no verdict and no scores.
3. **Should remakes have a limit?** In a plan of 3 trays, one preparer claimed and discarded 60. That
   set aside 990 g of a 1,000 g sample, and canceling charged 973.50 g, with no buyer's say.
4. **Is the risk that balanced orders add acceptable?** By exact calculation, picking left, middle and
   right in turn gets identical coffees called different up to 6.7% of the time at a significance of
   5%, as README.md says. It's worse in proportion for stricter plans: up to 1.7% at 1%, and 0.37% at
   0.1%. A miss risk of 10% can reach 12.1%, at a tolerance of 0.01.
5. **Should a verdict mention earlier ones?** The same sample and delivery were `different` and then,
   in a second plan, a `match`. Only the delivery's history shows the first.
6. **Should names that look alike be refused?** `tіto`, with a Cyrillic і, joined beside `tito` and was
   given duties. That makes it easier for one person to get two accounts past the admin.
7. **Are any comparisons still open from before remakes remembered their tasters?** In data from
   a028c68, Tito held a tray that was discarded and remade. After the upgrade his `trays_given` was 0,
   he was given that remake, and his pick counted. Newer remakes aren't affected.
8. **Should a canceled panel have `correct`?** The ticket asks for it from planning onward, but in
   case 2 nobody ever learns how they did. This is already an open question in NOTES.md.
