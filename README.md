# Blind coffee tasting flights
An HTTP service that tells a cooperative's buyers whether a delivery tastes like the
sample that they approved. A buyer plans a *comparison* of so many trays. Preparers claim trays and
pour three coded cups, two alike. Tasters claim them and pick the odd cup. Once every planned tray
has been tasted, the service says whether they did better than guessing, and if the plan has a
tolerance, whether the delivery is a match.

## Running it
    stet build
    ADMIN_NAME=admin ADMIN_PASSWORD='a long password' tmp/main

It listens on `HOST` (127.0.0.1) and `PORT` (8080), and keeps its data in the folder `DATA` (data).
Anyone may join, but can do nothing until the admin gives them duties. This takes one comparison from
start to end:

```sh
call() { curl -s "127.0.0.1:8080$2" -H "Authorization: Bearer $1" --json "${3:-{\}}" -X "${4:-POST}"; }
field() { python3 -c "import json, sys; print(json.load(sys.stdin)['$1'])"; }
enter() { curl -s "127.0.0.1:8080/$1" -d "name=$2&password=a+long+password"; }
admin=$(enter login admin | field token)
hire() {
  joined=$(enter join "$1")
  call "$admin" "/people/$(echo "$joined" | field id)/duties" "{\"duties\": [\"$2\"]}" PUT > /dev/null
  echo "$joined" | field token
}
ana=$(hire ana buyer); pia=$(hire pia preparer); tito=$(hire tito taster)

sample=$(call "$ana" /coffees '{"name": "Huila offer", "kind": "sample", "grams": 300}' | field id)
lot=$(call "$ana" /coffees '{"name": "Huila lot 7", "kind": "delivery", "grams": 2000}' | field id)
plan="{\"sample_id\": \"$sample\", \"delivery_id\": \"$lot\", \"trays\": 6, \"grams_per_cup\": 8.25}"
it=/comparisons/$(call "$ana" /comparisons "$plan" | field id)

for tray in 1 2 3 4 5 6; do
  odd=$(call "$pia" "$it/prepare" | field odd_code)  # Only Pia's reply has the key.
  call "$pia" "$it/trays/$tray/ready" > /dev/null
  call "$tito" "$it/taste" > /dev/null
  call "$tito" "$it/trays/$tray/pick" "{\"code\": $odd}" > /dev/null  # Tito has a perfect palate.
done
curl -s "127.0.0.1:8080$it" -H "Authorization: Bearer $ana" | field verdict
```

That verdict's `finding` is `different` or `no_difference_found`. Of `all_ways` to guess, here 729,
`ways_as_good` get at least as many `correct`. A difference is found when that share, the `p_value`,
is no more than the plan's `significance`. `tasters` is how many people made the picks.

**A taster who's unsure has to guess.** They can't discard their tray, even if they're a buyer. Another
buyer can, as after a spill. **Buyers, don't discard a tray for a taster who's merely unsure.** With
the guesses left out, a good lot looks different.

## The admin, and passwords
After a start with both settings, `ADMIN_NAME` is the only admin, and `ADMIN_PASSWORD` is their
password. A new password ends their old tokens. A new name makes a new account, and the earlier admin
becomes an ordinary member who keeps their duties. On data from before this rule, the first such start
signs the admin out even if the password is the same.

No account changes if `ADMIN_NAME` isn't set. Nor does any if it's an ordinary member's name, even an
earlier admin's, or if the password isn't acceptable. The log then says why, in a line with "no
account was changed", so **look at the log after changing either setting.**

If someone forgets their password, don't give duties to a second account, which the rules would take
for another person. The admin sets a new password with `PUT /people/:id/password`. **The admin is
trusted with this,** since it lets them log in as anyone, and so read a preparer's keys. Members change
their own with `PUT /me/password`. Either way the old password and all earlier tokens stop working, and
the member keeps everything else.

## How each taster did
```sh
curl -s "127.0.0.1:8080$it/panel" -H "Authorization: Bearer $ana"
# {"panel":[{"taster":"tito","trays_given":6,"picks":6,"correct":6}]}
```

The panel has a row for everyone who has claimed a tray to taste. A buyer gets every row, and anyone
else just their own. `trays_given` is counted as for `trays_per_taster`, so it includes a tray in hand
and any that were discarded or remade. The best come first: most `correct`, then fewest `picks`, then
by name, in Unicode code points.

**Rows have `correct` only once the comparison has finished,** since a running score would give away
keys, and the verdict. While it's open, or if it's canceled, they're sorted just by picks and name.

## Planning for a match
Finding no difference doesn't show that the coffees are alike. For that, a plan needs a `tolerance`:
the share of tasters really telling them apart at which a lot no longer matches. Its `miss_risk`, 0.1
by default, is the accepted chance of passing such a lot. Ask for advice, and plan that many trays,
with some spares:

```sh
terms='tolerance=0.3&grams_per_cup=8.25&trays_per_taster=6&spare_trays=2'
advice=$(curl -s "127.0.0.1:8080/advice?$terms" -H "Authorization: Bearer $ana")
echo "$advice"
# {"trays":53,"spare_trays":2,"different_from":24,"within_up_to":23,"grams_each":693.00,"tasters":9}

call "$ana" "/coffees/$sample/adjustments" '{"grams": 500}' > /dev/null
call "$ana" /comparisons "{\"sample_id\": \"$sample\", \"delivery_id\": \"$lot\", \"grams_per_cup\": 8.25,
  \"trays\": $(echo "$advice" | field trays), \"tolerance\": 0.3, \"trays_per_taster\": 6, \"spare_trays\": 2}"
```

Each spare sets aside two more cups of each coffee, so that a spilled tray can be remade. A remake
beyond the spares needs coffee that's still free, and without it there's no verdict. What isn't poured
goes back at the end.

The comparison shows `different_from`, the lowest score that finds a difference, and `within_up_to`,
the highest that's within tolerance. So here up to 23 right is a match. The `finding` is:

| | within tolerance | not within |
|-|-|-|
| no difference found | `match` | `inconclusive` |
| difference found | `slightly_different` | `different` |

The verdict also has `similarity`. At the tolerance, a pick is right in 100 + 200 × `tolerance` of 300
ways. Of `all_ways` that the picks can then go, `ways_as_poor` get no more right than the tasters did.
The score is within tolerance when that share, its `p_value`, is no more than the `miss_risk`.

Plan exactly the trays that were advised. With 54 here, 24 right would be inconclusive. And since a
lot that's retried often enough passes by luck, look at its history, `GET /comparisons?delivery_id=…`.

A lot can't shed that history by being entered again under its name, whatever the case or the spaces
at either end. **Other spellings get through,** such as `Narino lot 7` or `Nariño lot 07` for
`Nariño lot 7`.

## Routes
| Route | Who | What it takes or does |
|-|-|-|
| `POST /join`, `POST /login` | anyone | `name` and `password`. Returns an `id` and a bearer `token` |
| `POST /logout`, `GET /me` | any member | `/me` has their duties, the tray that they hold and what's left of their session |
| `GET /people`, `PUT /people/:id/duties` | admin | `duties`, a list of `buyer`, `preparer` and `taster` |
| `PUT /people/:id/password` | admin | `password`, for anyone but the admin. Returns their `id`, `name` and `duties` |
| `PUT /me/password` | any member but the admin | `old_password` and `password`. Returns a new `token` |
| `POST /coffees` | buyer | `name`, `kind` (`sample` or `delivery`) and `grams`. It's `name_taken` if another of its kind has that name |
| `POST /coffees/:id/adjustments` | buyer | `grams` to add, or to write off if negative |
| `GET /coffees`, `GET /coffees/:id` | buyer, preparer | `grams_left`, `grams_set_aside` and `grams_used` |
| `GET /advice` | any duty | `?tolerance=` and `grams_per_cup`, and perhaps `miss_risk`, `significance`, `trays_per_taster` and `spare_trays`. It's `too_many_trays` if no number up to 500 is enough |
| `POST /comparisons` | buyer | `sample_id`, `delivery_id`, `trays` (up to 500), `grams_per_cup`, and perhaps `significance`, `tolerance`, `miss_risk`, `trays_per_taster` and `spare_trays` (up to 500) |
| `GET /comparisons`, `GET /comparisons/:id` | any duty | Plan, progress and verdict. The list takes `?status=` `open`, `finished` or `canceled`, and `?delivery_id=` |
| `POST /comparisons/:id/cancel` | buyer | Ends it with no verdict |
| `POST /comparisons/:id/prepare` | preparer | Claims a tray, and says what goes in each cup, from the left |
| `POST /comparisons/:id/trays/:number/ready` | its preparer | Offers it to the tasters |
| `POST /comparisons/:id/taste` | taster | Claims a tray that's ready, but no remake of their own and none beyond `trays_per_taster`, and gives its codes |
| `POST /comparisons/:id/trays/:number/pick` | its taster | `code` of the odd cup |
| `POST /comparisons/:id/trays/:number/discard` | its preparer until it's claimed to taste, buyer | Gives up on a tray, which is then made again. Whoever holds it to taste gets `must_pick` |
| `GET /comparisons/:id/trays` | any duty | A buyer gets all of them, and others their own |
| `GET /comparisons/:id/panel` | any duty | Each taster's `trays_given` and `picks`, and `correct` once it has finished. A buyer gets every row, and others their own |
| `GET /healthz` | anyone | Whether it's up |

The lists of people, coffees and comparisons take `?limit=`, and `?from=` with the last page's `next`.
A refusal looks like `{"error": "needs_rest", "message": "…"}`. To retry a write safely, send it with
an `Idempotency-Key` header.

## What's proved
A tray's *key*, or order, is which coffee is in each of its cups. A *session* is the trays that a
taster takes between rests. Each proof holds for every input, but none rules out a server error.

**Trays, coffee and sessions:**
- No account both prepares and tastes in one comparison, so none tastes a tray that it prepared.
- Nobody is given the remake of a tray that they've held to taste, however often it's remade. The
  exception is a remake from an early release, which didn't record who had held the tray.
- Nobody is given more of a comparison's trays than its `trays_per_taster`. Each tray that they claim
  counts, and no discard, remake or other change lowers that count.
- Until a comparison has finished, only a tray's preparer is given its key, and only its taster is
  given its pick. The preparer's key is the one that the pick is judged against.
- A tray has two cups alike and one different. The six orders are used equally often, give or take
  one, after every claim. A discarded tray and its remake count as one.
- A comparison accepts a claim, a ready tray, a pick, a discard or a cancel exactly when its rules
  allow that step. A lack of duty, coffee or rest can still refuse it.
- A coffee's grams set aside and used never exceed what came in. A comparison never pours more than
  it has set aside, and each tray that's claimed adds its cups to what will be charged.
- A comparison sets aside two cups of each coffee for each of its `spare_trays`, and a remake within
  those is never short of coffee, even if not a gram is free.
- A session takes a tray exactly when its taster holds none, and has either had fewer than six or
  rested for an hour.

**Verdicts and advice:**
- There's a verdict exactly when all the planned trays have been tasted, and the comparison wasn't
  canceled.
- The score is the number of picks that found the odd cup. It counts as a difference exactly when the
  chance of guessing that well is within the significance.
- A comparison's reply says `match` exactly when all the planned trays are tasted, no difference is
  found, and the score is within the plan's tolerance. **Which of the other four findings it says,
  such as `different` or `no_difference_found`, is only tested.**
- `ways_as_good`, `ways_as_poor`, both `all_ways`, `different_from` and `within_up_to` are worked out
  exactly.
- Advice finds the fewest trays, if there are any up to 500, at which some score finds a difference,
  some score is within tolerance, and no score is inconclusive. A plan with those trays, and the same
  significance, tolerance and miss risk, isn't `too_few_trays` and never ends `inconclusive`.

Apart from whether a reply has a verdict and says `match`, those two lists are about what the service
works out. **That it reaches the reply unchanged is only tested.** That includes what a preparer is
told to pour in each cup, a verdict's numbers and the advice.

**The panel's reply** (src/panel_routes.stet):
- It's refused exactly when the caller has no duty or the comparison doesn't exist.
- Its rows have `correct` exactly when the comparison has finished.
- A buyer's panel of a finished comparison agrees with its verdict. The `picks` add up to the planned
  trays, `correct` adds up to the score, and the rows with a pick are as many as the verdict's tasters.
- Anyone who isn't a buyer gets at most one row, and it's in their own name. That each row has its own
  taster's counts is only tested.

**What every route saves,** including any route that's added later (src/state.stet):
- Only the admin gives out duties, and only a buyer stocks, plans or cancels.
- A tray is claimed, made ready or picked only in the caller's own name, and under the right duty.
  Only a buyer or the preparer who still holds it discards it, and never whoever holds it to taste.
- No coffee is given the name of another of its kind. Which names count as the same is only tested.
- No comparison is removed. Its plan, its orders and its tasted trays never change, and a finished or
  canceled one doesn't change at all.
- Each coffee's grams set aside and used move by just as much as its comparisons' do.
- Each tray that a taster claims counts toward their session, and they hold it until it's picked,
  discarded or canceled. Data from an earlier release is assumed to follow this already.
- A session's count falls only after an hour with no tray in hand, and that hour can't be backdated.
  So nobody takes seven trays without such an hour.

These are also checked as each change is saved. Their proofs take the store library at its word, and
the hour is by the server's clock.

**An open comparison gives nothing away** (src/comparison/secrecy.stet and src/privacy.stet). These would be just
the same if its trays had other keys:
- Whether a step is accepted, why it's refused, and all that it changes apart from the keys.
- The stock and the sessions, after any step that leaves the comparison open.
- The reply to `GET /comparisons/:id`.
- The reply to `GET /comparisons/:id/trays`, and the tray that a step sends back, for anyone who hasn't
  prepared in that comparison.
- The reply to `GET /comparisons/:id/panel`, for everyone, and even after a cancel.

A route that writes takes a step, saves it and replies. Each part is proved, but that the route adds no
leak of its own is only tested, and so are the other routes, such as the list of comparisons. The test
plays one scene on two servers with different keys, and compares all that a buyer and two tasters are
sent. Nothing covers how long a reply takes.

## What's checked at run time, or only tested
A tray's three codes are checked to be different as they're drawn.

The rest is only tested:
- That a route accepts a valid request, and works on and saves what was asked for. That a read passes
  the right person and checks their duty, and that replies have the right fields.
- That putting a tray down frees its taster, and that tray numbers never repeat.
- That each tray gets fair luck of its own, and its codes say nothing of its order.
- That a plan with too few trays is refused, and the order of refusals.
- The rounded `p_value`s, a verdict's `tasters`, and the advice's grams and tasters.
- A delivery's history.
- The order of a panel's rows, their `trays_given`, that a taster gets their row, and that it stays
  once they've lost the duty.
- That a start leaves just the named admin, and that a replaced password and its tokens stop working.
- That only the admin sets someone else's password. The library checks that on every call, and
  package.stet keeps routes from going round it.
- That data from earlier releases opens, and what happens in races, crashes and retries.

## Where the secrecy stops
Trays 1 to 6, 7 to 12 and so on each have all six orders, and a taster sees the numbers. So someone
who is sure of five keys in a run knows the sixth, and fewer still improve a guess. The verdict
counts every guess as one in three all the same. So a taster who just picks left, middle and right in
turn gets identical coffees called different up to 6.7% of the time, at a significance of 5%.

The balance can lift the miss risk slightly, as it does the significance. If those who can't tell the
coffees apart pick in that way, the 53 trays above pass a lot that's at the tolerance 10.4% of the
time, at a miss risk of 10%. With a tolerance of 0.1, it can reach 11.6%.

To keep the clues small, spread each run over several tasters who don't confer, as `trays_per_taster`
1 does. One run says nothing about another.

Canceling charges for the cups that were poured, so the stock then shows how many trays had each
coffee twice. It doesn't show where an odd cup was, and nobody tastes those trays afterward.

Nothing can stop a preparer from telling a taster the key, or the admin from giving duties to one
person's two accounts. Whoever can read the data folder can read the keys.
