# Reviews

## 2027-01-07, at 5c070a8
**No bug found.** All of this was tried on the built server:
- About 36,000 random requests by people with mixed and changing duties, with 36 kills, against a
  separate model. Refusals, trays, keys, panels, stock, sessions and verdicts all agreed. So did 60
  sets of advice, and README.md's examples and percentages hold.
- Strangers and wrong duties, repeated requests (also after a restart, and with someone else's
  `Idempotency-Key`), races for a tray, for both jobs and for the last coffee, and kills during writes.
- The edges of grams, plans and paging, and odd names. Two comparisons of 500 trays, with none and all
  right, took at most 20 ms a tray. A list of 200 open ones took 78 ms.
- Data files cut short, changed, missing or behind a link, and a second server on the same folder. It
  either refused to start or listed the comparisons unchanged. Data from a028c68 opened unchanged too.

The hour's rest wasn't waited out. That was left to its proof and its tests.

### For the owner to decide
These are gaps that README.md or NOTES.md names, and that could hurt a user. The worst come first.
1. **Should a taster be able to discard a tray without a buyer?** It lets them skip the guess that the
   counts rely on. In a plan of 6 trays at tolerance 0.6, 30 tasters each claimed a tray. One in five
   picked the odd cup, and the rest discarded theirs, as someone who's unsure might. The verdict was
   `different`, with 6 of 6 and a `p_value` of 0.0014, though a lot that one in five can tell is well
   within that tolerance. The only sign is `progress.discarded`, 24.
2. **Should a plan keep coffee for remakes?** With just the advised 660 g, 52 of 53 trays were tasted
   and the last was discarded. Its remake got `not_enough_coffee`. Unless more of that sample exists,
   all that's left is to cancel, and the 52 picks give no verdict and no scores.
3. **Should remakes have a limit?** In a plan of 3 trays, one preparer claimed and discarded 60. That
   set aside 990 g of a 1,000 g sample, and canceling charged 973.50 g, with no buyer's say.
4. **Is the risk that balanced orders add acceptable?** By exact calculation, picking left, middle and
   right in turn gets identical coffees called different up to 6.7% of the time at a significance of
   5%, as README.md says. It's worse in proportion for stricter plans: up to 1.7% at 1%, and 0.37% at
   0.1%. A miss risk of 10% can reach 12.1%, at a tolerance of 0.01.
5. **Should a verdict mention earlier ones?** The same sample and delivery were `different` and then,
   in a second plan, a `match`. Only the delivery's history shows the first.
6. **Should names that look alike be refused?** `tіto`, with a Cyrillic і, joined beside `tito` and was
   given duties. That makes it easier for one person to get two accounts past the admin.
7. **Are any comparisons still open from before remakes remembered their tasters?** In data from
   a028c68, Tito held a tray that was discarded and remade. After the upgrade his `trays_given` was 0,
   he was given that remake, and his pick counted. Newer remakes aren't affected.
8. **Should a canceled panel have `correct`?** The ticket asks for it from planning onward, but in
   case 2 nobody ever learns how they did. This is already an open question in NOTES.md.

## 2027-01-07, at b28e254
**No bug found.** This looked where the review above didn't, again on the built server:
- A real hour's rest, with a kill and a change of duties in it. A full session was refused ten seconds
  before the hour, and got six trays five seconds after. Holding a tray wasn't rest, and a cancel or a
  buyer's discard started the hour.
- Upgrades from a028c68, d3fa0d6 and b61909e, each killed after 1,500 random steps. Replies were the
  same afterward, and panels and histories were right, apart from gap 7. Going back, the first two
  refused to start and the third ran. Nothing was lost.
- A limit on file size, a memory limit and SIGTERM, each while six preparers claimed trays. After a
  restart and retries with the same `Idempotency-Key`, every tray was there once.
- 900 races: one taster in two comparisons, and a last pick against a cancel, a discard or a lost duty.
- Comparisons with 500 different tasters, `p_value`s too small for a float, 6,000 remakes, and 64
  callers at once for the slowest advice and lists. Counts were exact, and no call took over 1.2 s.
- The luck of 72,000 trays, over five restarts. All 720 runs of orders came up evenly, and neither
  the codes nor the run before showed a link to a key. Over 3,000 trays, the time that a taster's
  reply took didn't show the key, or whether a pick was right.
- Paging while rows leave the filter, odd numbers, ids and cursors, and accented names. The log had no
  passwords, tokens or keys.

A change of the server's clock and a restore from a backup weren't tried.

### For the owner to decide
These add to the eight above, worst first. Of those, the ticket in 8520b14 has already settled 3
(remakes stay unlimited) and the balance behind 4.

9. **How should an admin be removed, or their password changed?** After a restart with a new
   `ADMIN_PASSWORD`, the old one still worked and the new one got 401, with no warning in the log. A
   new `ADMIN_NAME` added a second admin, who couldn't remove the first. The first then made itself a
   buyer and took Ana's duties away. So an admin who leaves, or whose password leaks, keeps control.
10. **What should someone do who forgets their password?** No route changes or resets one, so they need
    a second account, which the rules take for another person. Pia prepared tray 3. She joined again as
    `pia 2`, the admin made her a taster, and she was given tray 3. README.md names two accounts as a
    gap, but an honest admin has no other way to let her back in.
11. **Should a taster be given first a tray that others can't take?** In a plan of 3 trays with
    `trays_per_taster` 2, Tito claimed tray 2 and Ana discarded it. Uma picked on tray 3. With tray 1
    and the remake both ready, Uma was given tray 1. Then Tito got `held_before` and Uma got
    `had_your_share`, so finishing takes a third taster. Had Uma got the remake, those two were enough.
12. **Should two deliveries be able to share a name?** `Huila lot 7` was found `different`, and then
    entered again with no warning. The new one's history was empty, so a retried lot can look untried.
    A tray gives its preparer only each coffee's kind and name, which are the same for both.
