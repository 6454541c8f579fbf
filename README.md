# Blind coffee tasting flights
An HTTP service that tells a cooperative's buyers whether a delivery tastes different from the
sample that they approved. A buyer plans a *comparison* of so many trays. Preparers claim trays and
pour three coded cups, two alike. Tasters claim them and pick the odd cup. Once every planned tray
has been tasted, the service says whether they did better than guessing.

## Running it
    stet build
    ADMIN_NAME=admin ADMIN_PASSWORD='a long password' tmp/main

It listens on `HOST` (127.0.0.1) and `PORT` (8080), and keeps its data in the folder `DATA` (data).
The first start adds the admin. Anyone may join, but can do nothing until the admin gives them
duties. This takes one comparison from start to end:

```sh
call() { curl -s "127.0.0.1:8080$2" -H "Authorization: Bearer $1" --json "${3:-{\}}" -X "${4:-POST}"; }
field() { python3 -c "import json, sys; print(json.load(sys.stdin)['$1'])"; }
enter() { curl -s "127.0.0.1:8080/$1" -d "name=$2&password=a+long+password"; }
admin=$(enter login admin | field token)
hire() {
  joined=$(enter join "$1")
  call "$admin" "/people/$(echo "$joined" | field id)/duties" "{\"duties\": [\"$2\"]}" PUT > /dev/null
  echo "$joined" | field token
}
ana=$(hire ana buyer); pia=$(hire pia preparer); tito=$(hire tito taster)

sample=$(call "$ana" /coffees '{"name": "Huila offer", "kind": "sample", "grams": 300}' | field id)
lot=$(call "$ana" /coffees '{"name": "Huila lot 7", "kind": "delivery", "grams": 2000}' | field id)
plan="{\"sample_id\": \"$sample\", \"delivery_id\": \"$lot\", \"trays\": 6, \"grams_per_cup\": 8.25}"
it=/comparisons/$(call "$ana" /comparisons "$plan" | field id)

for tray in 1 2 3 4 5 6; do
  odd=$(call "$pia" "$it/prepare" | field odd_code)  # Only Pia's reply has the key.
  call "$pia" "$it/trays/$tray/ready" > /dev/null
  call "$tito" "$it/taste" > /dev/null
  call "$tito" "$it/trays/$tray/pick" "{\"code\": $odd}" > /dev/null  # Tito has a perfect palate.
done
curl -s "127.0.0.1:8080$it" -H "Authorization: Bearer $ana" | field verdict
```

The verdict's `finding` is `different` or `no_difference_found`. Of `all_ways` to guess, here 729,
`ways_as_good` get at least as many `correct`. It's `different` when that share, the `p_value`, is no
more than the plan's `significance`.

## Routes
| Route | Who | What it takes or does |
|-|-|-|
| `POST /join`, `POST /login` | anyone | `name` and `password`. Returns an `id` and a bearer `token` |
| `POST /logout`, `GET /me` | any member | `/me` has their duties, the tray that they hold and what's left of their session |
| `GET /people`, `PUT /people/:id/duties` | admin | `duties`, a list of `buyer`, `preparer` and `taster` |
| `POST /coffees` | buyer | `name`, `kind` (`sample` or `delivery`) and `grams` |
| `POST /coffees/:id/adjustments` | buyer | `grams` to add, or to write off if negative |
| `GET /coffees`, `GET /coffees/:id` | buyer, preparer | `grams_left`, `grams_set_aside` and `grams_used` |
| `POST /comparisons` | buyer | `sample_id`, `delivery_id`, `trays` (up to 500), `grams_per_cup`, and perhaps `significance` |
| `GET /comparisons`, `GET /comparisons/:id` | any duty | Plan, progress and verdict. The list takes `?status=` `open`, `finished` or `canceled` |
| `POST /comparisons/:id/cancel` | buyer | Ends it with no verdict |
| `POST /comparisons/:id/prepare` | preparer | Claims a tray, and says what goes in each cup, from the left |
| `POST /comparisons/:id/trays/:number/ready` | its preparer | Offers it to the tasters |
| `POST /comparisons/:id/taste` | taster | Claims a tray that's ready, but no remake of their own, and gives its codes |
| `POST /comparisons/:id/trays/:number/pick` | its taster | `code` of the odd cup |
| `POST /comparisons/:id/trays/:number/discard` | its holder, buyer | Gives up on a tray, which is then made again |
| `GET /comparisons/:id/trays` | any duty | A buyer gets all of them, and others their own |
| `GET /healthz` | anyone | Whether it's up |

The lists of people, coffees and comparisons take `?limit=`, and `?from=` with the last page's `next`.
A refusal looks like `{"error": "needs_rest", "message": "…"}`. To retry a write safely, send it with
an `Idempotency-Key` header.

## What's proved
**Of the code that keeps a comparison, a coffee or a session,** for every input:
- No account both prepares and tastes in one comparison, so none tastes a tray that it prepared.
- Nobody is given the remake of a tray that they've held to taste, however often it's remade.
- Until a comparison has finished, its view of the trays gives a key only to that tray's preparer,
  and a pick only to its taster. A preparer's view has the key that the pick is judged against.
- A tray has two cups alike and one different. The six orders are used equally often, give or take
  one, after every claim. A discarded tray and its remake count as one.
- A comparison takes a claim, a ready tray, a pick, a discard or a cancel exactly when it's valid.
- There's a verdict exactly when all the planned trays have been tasted, and the comparison wasn't
  canceled.
- The verdict counts the picks that left two cups alike, and finds a difference exactly when the
  binomial chance of doing that well is within the significance. The function that works out its two
  counts is exact. That they reach the reply unchanged is only tested.
- A coffee's grams set aside and used never exceed what came in. A comparison never pours more than
  it has set aside, and each tray that's claimed adds its cups to what will be charged.
- A session takes a tray exactly when it isn't holding one, and has had under six or an hour's rest.

**Of what every route saves,** including any that's added later (src/state.stet):
- Only the admin gives out duties, and only a buyer stocks, plans or cancels.
- A tray is claimed, made ready or picked only in the caller's own name, and under the right duty.
  Only its holder or a buyer discards it.
- No comparison is removed. Its plan, its orders and its tasted trays never change, and a closed one
  doesn't change at all.
- Each coffee's grams set aside and used move by just as much as its comparisons' do.
- A tray that a taster takes is saved as being tasted, before it can be picked or discarded.
- A tray that's being tasted is in its taster's session, and stays there until it's put down. This
  proof starts from an empty store, so data from an earlier release is taken to agree with it.
- Each tray that a session takes adds to its count. The count falls only after an hour with no tray
  in hand, and that hour can't be backdated. So nobody takes seven trays without such an hour.

These are also checked as each change is saved. Their proofs take the store library at its word, and
the hour is by the server's clock.

**Of the keys of an open comparison** (src/secrecy.stet and src/privacy.stet), with any other keys in
their place:
- Each step is taken or refused alike, and changes everything but the keys alike.
- Saving a step that leaves it open is refused alike, and leaves the same stock and sessions.
- `GET /comparisons/:id` replies or refuses alike. So does `GET /comparisons/:id/trays`, and the
  tray that a step sends back is the same, for anyone who hasn't prepared in it.

Those are separate proofs. That the routes that write just join them up is only tested, and so are
the other routes, such as the list of comparisons. The test plays one scene on two servers with
different keys, and compares all that a buyer and two tasters are sent. Nothing covers how long a
reply takes.

## What's checked at run time, or only tested
A tray's three codes are checked to be different as they're drawn.

The rest is only tested: that a route accepts a valid request, and saves what was asked for; that a
read passes the right person and checks their duty; that replies have the right fields; that putting
a tray down frees its taster; that a plan with too few trays is refused; that tray numbers never
repeat; that each tray gets fair luck of its own, and its codes say nothing of its order; the
rounded `p_value`; and what happens in races, crashes and retries.

## Where the secrecy stops
Trays 1 to 6, 7 to 12 and so on each have all six orders, and a taster sees the numbers. So someone
who is sure of five keys in a run knows the sixth, and fewer still improve a guess. The verdict
counts every guess as one in three all the same. So a taster who just picks left, middle and right in
turn gets identical coffees called different up to 6.7% of the time, at a significance of 5%. To keep
the clues small, spread each run over several tasters who don't confer. One run says nothing about
another.

Canceling charges for the cups that were poured, so the stock then shows how many trays had each
coffee twice. It doesn't show where an odd cup was, and nobody tastes those trays afterward.

Nothing can stop a preparer from telling a taster the key, or the admin from giving duties to one
person's two accounts. Whoever can read the data folder can read the keys.
