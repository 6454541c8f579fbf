# Blind coffee tasting flights
This HTTP service tells a coffee cooperative's buyers whether a delivery tastes like the sample that
they approved. It runs a blind test, and says whether the tasters did better than guessing.

The admin gives each person their *duties*, which may be any of these three:
- A **buyer** enters the coffees, and plans a *comparison* of a delivery with its sample.
- A **preparer** sets out the comparison's *trays*. Each has three coded cups, with one coffee in two
  of them and the other coffee in the third. Which of the six possible orders they're in is the
  tray's *key*. A spilled or abandoned tray is discarded, and its *remake* has the same key.
- A **taster** takes a tray without knowing its key, and picks the odd cup. The trays that they take
  between rests are a *session*. After six, they have to rest for an hour.

Once every planned tray has been tasted, the comparison has a *verdict*.

## Running a comparison
Build the server and start it:

    stet build
    ADMIN_NAME=admin ADMIN_PASSWORD='a long password' tmp/main

It listens on `HOST` (127.0.0.1) and `PORT` (8080), and keeps its data in the folder `DATA` (data).
With that folder new, run this in a second terminal. It needs curl and python3.

```sh
# call TOKEN METHOD PATH [JSON] sends a request, and field NAME prints one field of its reply.
call() {
  curl -s -X "$2" "127.0.0.1:8080$3" -H "Authorization: Bearer $1" \
    -H 'Content-Type: application/json' -d "$4"
}
field() { python3 -c "import json, sys; print(json.load(sys.stdin)['$1'])"; }

# Anyone may join, but can do nothing until the admin gives them a duty.
enter() { curl -s "127.0.0.1:8080/$1" -d "name=$2&password=a+long+password"; }
admin=$(enter login admin | field token)
hire() {
  joined=$(enter join "$1")
  call "$admin" PUT "/people/$(echo "$joined" | field id)/duties" "{\"duties\": [\"$2\"]}" > /dev/null
  echo "$joined" | field token
}
ana=$(hire ana buyer); pia=$(hire pia preparer); tito=$(hire tito taster)

# Ana enters both coffees, and plans six trays.
sample=$(call "$ana" POST /coffees '{"name": "Huila", "kind": "sample", "grams": 900}' | field id)
lot=$(call "$ana" POST /coffees '{"name": "Lot 7", "kind": "delivery", "grams": 2000}' | field id)
coffees="\"sample_id\": \"$sample\", \"delivery_id\": \"$lot\", \"grams_per_cup\": 8.25"
it=/comparisons/$(call "$ana" POST /comparisons "{$coffees, \"trays\": 6}" | field id)

# Only Pia is told the odd cup. We pass it on to Tito here, to give him a perfect palate.
for tray in 1 2 3 4 5 6; do
  odd=$(call "$pia" POST "$it/prepare" | field odd_code)
  call "$pia" POST "$it/trays/$tray/ready" > /dev/null
  call "$tito" POST "$it/taste" > /dev/null
  call "$tito" POST "$it/trays/$tray/pick" "{\"code\": $odd}" > /dev/null
done

call "$ana" GET "$it" | field verdict
# {'finding': 'different', 'correct': 6, 'tasters': 1, 'ways_as_good': '1', 'all_ways': '729', …}
call "$ana" GET "$it/panel"
# {"panel":[{"taster":"tito","trays_given":6,"picks":6,"correct":6}]}
```

Of `all_ways` to guess, only `ways_as_good` get at least as many `correct`. That share is the
`p_value`. The `finding` is `different` if it's no more than the plan's `significance`, which is 0.05
by default, and otherwise it's `no_difference_found`. `tasters` is how many people made the picks.

The *panel* has a row for everyone who has claimed a tray to taste, even if they've since lost that
duty. `trays_given` includes a tray in hand and any that were discarded. Rows have `correct` only once
the comparison has finished, since a running score would give keys away. They're sorted by most
`correct`, then by fewest `picks`, and then by name, in Unicode code points.

## Planning for a match
Finding no difference doesn't show that the coffees are alike. For that, a plan needs a `tolerance`,
which is the share of tasters really telling them apart at which a lot no longer matches. Its
`miss_risk`, 0.1 by default, is the accepted chance of passing such a lot. Ask for advice, which gives
the fewest trays that are sure to settle it, and plan that many:

```sh
call "$ana" GET '/advice?tolerance=0.3&grams_per_cup=8.25&spare_trays=2'
# {"trays":53,"spare_trays":2,"different_from":24,"within_up_to":23,"grams_each":693.00,"tasters":9}
call "$ana" POST /comparisons "{$coffees, \"trays\": 53, \"tolerance\": 0.3, \"spare_trays\": 2}"
```

`different_from` is the lowest score that finds a difference, and `within_up_to` is the highest that's
within tolerance. So here up to 23 right is a match. The `finding` is one of these:

| | Within tolerance | Not within |
|-|-|-|
| No difference found | `match` | `inconclusive` |
| Difference found | `slightly_different` | `different` |

The verdict's `similarity` has the counts behind that. At the tolerance, a pick is right in
100 + 200 × `tolerance` of 300 ways. Of `all_ways` that the picks can then go, `ways_as_poor` get no more
right than the tasters did. The score is within tolerance if that share is no more than the `miss_risk`.

Each spare tray sets aside two more cups of each coffee for a remake. What isn't poured goes back at
the end.

## Warnings for buyers
- **Don't discard a tray for a taster who's merely unsure.** They have to guess, or a good lot looks
  different. Nobody can discard a tray that they hold to taste, so after a spill it takes another buyer.
- **Plan exactly the trays that were advised.** With 54 above, 24 right would be inconclusive.
- **Plan some spares.** A remake beyond them needs free coffee, and without it there's no verdict.
- **Look at a lot's history,** with `GET /comparisons?delivery_id=…`, since a lot that's retried often
  enough passes by luck. It can't be entered again under its name, whatever the case or the spaces at
  either end. But other spellings get through, such as `Narino lot 7` for `Nariño lot 7`.

## Warnings for the admin
After a start with both settings, `ADMIN_NAME` is the only admin, and `ADMIN_PASSWORD` is their
password. A new password ends their old tokens. A new name makes a new account, and the earlier admin
becomes an ordinary member who keeps their duties. On data from an early release, the first such start
signs the admin out even if the password is the same.

- **Look at the log after changing either setting.** If the password isn't acceptable, or the name is
  an ordinary member's or an earlier admin's, a line with "no account was changed" says why. Nor does
  any account change if `ADMIN_NAME` isn't set.
- **Don't give duties to someone's second account,** which the rules would take for another person. If
  they forget their password, set a new one. That ends the old password and its tokens, as does changing
  their own, and they keep everything else.
- **You're trusted with passwords.** Setting one lets you log in as anyone, and so read a preparer's
  keys. Whoever can read the data folder can read them too.

## Routes
| Route | Who | What it takes or does |
|-|-|-|
| `POST /join`, `POST /login` | anyone | `name` and `password`. Returns an `id` and a bearer `token` |
| `POST /logout`, `GET /me` | any member | `/me` has their duties, the tray that they hold and what's left of their session |
| `GET /people`, `PUT /people/:id/duties` | admin | `duties`, a list of `buyer`, `preparer` and `taster` |
| `PUT /people/:id/password` | admin | `password`, for anyone but the admin. Returns their `id`, `name` and `duties` |
| `PUT /me/password` | any member but the admin | `old_password` and `password`. Returns a new `token` |
| `POST /coffees` | buyer | `name`, `kind` (`sample` or `delivery`) and `grams`. It's `name_taken` if another of its kind has that name |
| `POST /coffees/:id/adjustments` | buyer | `grams` to add, or to write off if negative |
| `GET /coffees`, `GET /coffees/:id` | buyer, preparer | `grams_left`, `grams_set_aside` and `grams_used` |
| `GET /advice` | any duty | `?tolerance=` and `grams_per_cup`, and perhaps `miss_risk`, `significance`, `trays_per_taster` and `spare_trays`. It's `too_many_trays` if no number up to 500 is enough |
| `POST /comparisons` | buyer | `sample_id`, `delivery_id`, `trays` (up to 500), `grams_per_cup`, and perhaps `significance`, `tolerance`, `miss_risk`, `trays_per_taster` and `spare_trays` (up to 500) |
| `GET /comparisons`, `GET /comparisons/:id` | any duty | Plan, progress and verdict. The list takes `?status=` `open`, `finished` or `canceled`, and `?delivery_id=` |
| `POST /comparisons/:id/cancel` | buyer | Ends it with no verdict |
| `POST /comparisons/:id/prepare` | preparer | Claims a tray, and says what goes in each cup, from the left |
| `POST /comparisons/:id/trays/:number/ready` | its preparer | Offers it to the tasters |
| `POST /comparisons/:id/taste` | taster | Claims a tray that's ready, but no remake of their own and none beyond `trays_per_taster`, and gives its codes |
| `POST /comparisons/:id/trays/:number/pick` | its taster | `code` of the odd cup |
| `POST /comparisons/:id/trays/:number/discard` | its preparer until it's claimed to taste, buyer | Gives up on a tray, which is then made again. Whoever holds it to taste gets `must_pick` |
| `GET /comparisons/:id/trays` | any duty | A buyer gets all of them, and others their own |
| `GET /comparisons/:id/panel` | any duty | Each taster's `trays_given` and `picks`, and `correct` once it has finished. A buyer gets every row, and others their own |
| `GET /healthz` | anyone | Whether it's up |

The lists of people, coffees and comparisons take `?limit=`, and `?from=` with the last page's `next`.
A refusal looks like `{"error": "needs_rest", "message": "…"}`. To retry a write safely, send it with
an `Idempotency-Key` header.

## What's proved, and what's only tested
A proof holds for every input, though it doesn't rule out a server error. A test covers just the cases
that it tries. NOTES.md gives each numbered rule in full.

| Rule | Proved | Only tested |
|-|-|-|
| 1. Own trays | No account both prepares and tastes in one comparison. | |
| 2. Secret keys | Until the finish, only a tray's preparer is given its key. An open comparison's reply, panel, stock, sessions and refusals don't depend on its keys. Nor do the trays that are sent to anyone but its preparers. | The routes that write, and the lists of comparisons and coffees, leak nothing more. Keys and codes are drawn fairly. |
| 3. Balance | The six orders are used equally often, give or take one, not counting remakes. | Preparers are told to pour the right key. |
| 4. No early verdict | There's a verdict exactly when every planned tray is tasted, unless it was canceled. Plans and picks never change.† | A plan with too few trays is refused. |
| 5. Exact verdict | The score and the counts of ways are exact. The reply says `match` exactly when no difference is found and the score is within tolerance. | The reply has the right numbers, and the right one of the other four findings. |
| 6. Advice | It finds the fewest trays that suffice, and such a plan never ends `inconclusive`. | The reply has that advice, and the right grams and tasters. |
| 7. Grams | No more is set aside or poured than came in. A coffee's grams move just as its comparisons' do.† | |
| 8. Coffees' names | No coffee is given the name of another of its kind.† | The right names count as the same. |
| 9. Duties | Only the admin gives out duties, and only a buyer stocks, plans or cancels.† People prepare and taste only in their own name, and with that duty.† | Reads check the caller's duty. |
| 10. Rest | Nobody takes seven trays without an hour in which they hold none.† | Putting a tray down frees its taster. |
| 11. Shares | Nobody is given more trays than `trays_per_taster`, counting discarded ones. | |
| 12. Discards | Only a buyer, or the preparer who still holds it, discards a tray. Its taster never does.† | |
| 13. Remakes | Nobody is given the remake of a tray that they've held to taste. One within `spare_trays` is never short of coffee. | |
| 14. Scores | A panel has `correct` exactly when the comparison has finished. A buyer's rows then add up to the verdict. | Each row has its own taster's counts, and the rows are sorted. |
| 15. Private rows | Anyone but a buyer gets at most one row, in their own name. | A taster does get their row. |
| 16. Passwords | | A start leaves just the named admin. Replaced passwords and their tokens stop working. Only the admin sets someone else's, which is also checked on every call. |
| Valid requests | A comparison accepts a step, such as a pick, exactly when its rules allow it, though a lack of duty, coffee or rest can still refuse it. | Routes save what was asked for, send the right fields and lists, and refuse in the right order. |
| Stored data | | Older data opens, and the rules hold through races, crashes and retries. |

† These are proved of every route, including any that's added later, and are also checked as each
change is saved. The proofs trust the store library and the server's clock. A tray's three codes are
only checked to be different, as they're drawn.

Older data has two gaps. Rule 10's proof assumes that its sessions already match its trays. And a remake
from an early release has no record of who held the tray before, so rules 11 and 13 miss that taster.

`stet prove` checks the proofs, which are in src/. `stet test --scripts` runs the tests, including
those of the whole server in src/scenes/, and of the built program in test/.

## Where the secrecy stops
Trays 1 to 6, 7 to 12 and so on each have all six orders, and a taster sees the numbers. So someone
who is sure of five keys in a run of six knows the sixth, and fewer still improve a guess. The verdict
counts every guess as one in three all the same.

So a taster who just picks left, middle and right in turn gets identical coffees called different up
to 6.7% of the time, at a significance of 5%. Picking that way also lifts a miss risk of 10% to 10.4%
for the 53 trays above, and to as much as 11.6% at a tolerance of 0.1. **To keep the clues small, spread
each run over several tasters who don't confer,** as a plan with `trays_per_taster` 1 does. One run says
nothing about another.

After a cancel, the stock shows how many trays had each coffee twice, but not where an odd cup was.
Nothing covers how long a reply takes, and nothing can stop a preparer from telling a taster the key.
