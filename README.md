# Concrete pour sequence guide

The base of a bridge pier is poured in layers, and fresh concrete has to cover each part before it stiffens, or the pier gets a weak joint. This HTTP service tells the crew where each truck should unload, warns them when deliveries are falling behind, and keeps a record of what went where.

## How a pour works

A *pour* is one such job. Anyone with an account is a *member*, and the members who work on a pour are its *crew*. Each of them is an engineer, a tester or a foreman.

1. **The engineer enters a plan.** It divides the pier into *zones*, which lie side by side, and *layers*. One layer of one zone is a *patch*. The plan gives each patch's liters, how long it may lie uncovered, and how fast the concrete may rise.
2. **A truck arrives.** Its concrete is a *load*, and its *ticket* says how many liters it has and when it was *batched*, or mixed. The load *expires* a set time after that. A mistyped number of liters can be put right with a *correction*.
3. **The tester approves or rejects the load.** An approved load can still be rejected later.
4. **The foreman asks for an *assignment*,** which says where to put the load, how much, and by when. The assignment *lapses* if that time passes, or a rejection or the engineer's *stop* of the pour cuts it short.
5. **The foreman *reports* how much went in,** and can *discard* what won't be used.

A patch's *deadline* is counted from when its first concrete was assigned. The patch above has to be full by then, and a zone's top patch has to be full itself. No layer starts until the whole layer below is full. Between layers, a zone also *rests* for as long as the next layer takes at the permitted rise.

No patch takes exactly what was planned, so a report may include a *measure* of what the patch still needs. The plan's *tolerance* says how far the total may be from the patch's *approved volume*, which starts as the plan's.

Three things *hold* a zone, so that it's assigned nothing until the engineer acts:

- A patch is *overdue*, because it has missed its deadline. The engineer's *decision* gives it a new one.
- A load that's already in the zone has been rejected. The engineer's *acceptance* lets work go on over it.
- A measure is outside the tolerance, which puts the volume *in doubt* and may mean a void or a leak. The engineer's *revision* sets a new approved volume.

The crew watches the pour's *status*, which has the next zone and any warnings. Some of those come from a *forecast*, which compares what the patches need with the concrete on site and the rate at which trucks have been coming.

## Running a pour

Build the server and start it:

    stet build
    tmp/main

It listens on 127.0.0.1:8080 and keeps its data in data/, unless you set `HOST`, `PORT` or `DATA`. Anyone who can reach it can make an account, so keep it on the site's own network.

Then run this in bash, in another terminal. It needs curl and Python, and takes one truck through a pour.

```sh
send() { curl -s -X "$2" "127.0.0.1:8080$3" -H "Authorization: Bearer $1" ${4:+--json "$4"}; echo; }
field() { python3 -c "import json, sys; print(json.load(sys.stdin)['$1'])"; }
join() { curl -s 127.0.0.1:8080/join --json "{\"name\": \"$1\", \"password\": \"a long password\"}" | field token; }
eve=$(join eve) tom=$(join tom) fay=$(join fay)

# Eve plans the pour, which makes her its engineer, and chooses her crew.
pour=/pours/$(send $eve POST /pours '{
  "name": "Pier 4", "load_life_minutes": 90, "max_rise_mm_per_hour": 600,
  "layers": [{"thickness_mm": 300, "cover_minutes": 120}, {"thickness_mm": 300, "cover_minutes": 120}],
  "zones": [{"name": "north", "liters": [9000, 9000]}, {"name": "south", "liters": [30000, 30000]}]
}' | field id)
send $eve PUT $pour/crew/tom '{"role": "tester"}'
send $eve PUT $pour/crew/fay '{"role": "foreman"}'

# Tom receives a truck, which becomes load 1, and approves it.
send $tom POST $pour/loads "{\"ticket\": \"T1\", \"liters\": 8000, \"batched_at\": \"$(date -u +%FT%TZ)\"}"
send $tom POST $pour/loads/1/test '{"verdict": "approved"}'

# Fay is told to put 8,000 liters in north's layer 1, and reports that she has.
send $fay POST $pour/loads/1/assignments
send $fay POST $pour/loads/1/placements '{"assignment": 1, "liters": 8000}'

# The status warns that deliveries are behind, and the record shows where the load went.
send $fay GET $pour
send $eve GET $pour/record
```

In a plan, `load_life_minutes` is how long a load lasts, and `cover_minutes` is how long a patch may lie uncovered. A zone lists its liters from the bottom up, and may stop below the top. No layer may be thicker than one hour's permitted rise. You can add a `tolerance_percent` of up to 20, which is otherwise 0.

## The API

Bodies are JSON, times are RFC 3339, and loads and layers are numbered from 1. A refusal has an `error` code and a `message`. For about a day, you can retry a write under the same `Idempotency-Key` header without its being done twice. If its reply shows a load, the retry shows that load as it stands now.

| Request | Who may send it | What it does |
|-|-|-|
| `GET /healthz` | anyone | Answers 200 while the server is up. |
| `POST /join`, `POST /login` | anyone | Takes a `name` and a `password`, and returns a bearer `token`. |
| `POST /logout` | a member | Ends the token that it's sent with. |
| `POST /pours` | a member | Takes a plan, and makes the caller its engineer. |
| `GET /pours` | a member | Lists their pours, 50 at a time. Pass `next` back as `?from=`. |
| `GET /pours/:id` | the crew | Shows the status. |
| `GET /pours/:id/record` | the crew | Shows the plan and every load, patch and missed deadline. |
| `GET /pours/:id/crew` | the crew | Lists the crew. |
| `PUT`, `DELETE /pours/:id/crew/:name` | engineer | Gives a member a `role`, or dismisses them. |
| `POST /pours/:id/loads` | tester, foreman | Receives a truck, with its `ticket`, `liters` and `batched_at`. |
| `POST /pours/:id/loads/:load/test` | tester | Gives a `verdict` of `approved` or `rejected`. |
| `POST /pours/:id/loads/:load/assignments` | foreman | Assigns the load. The reply's `open_assignment` has the `zone`, `layer`, `liters` and `place_by`. |
| `POST /pours/:id/loads/:load/placements` | foreman | Reports the `assignment`'s number and the `liters` that went in. A measure goes in `liters_to_fill`, where 0 means that the patch is at its mark. |
| `POST /pours/:id/loads/:load/discards` | foreman | Discards some `liters`. |
| `POST /pours/:id/loads/:load/corrections` | tester, foreman | Corrects the ticket's `liters`. |
| `POST /pours/:id/loads/:load/acceptance` | engineer | Accepts a rejected load that's in the pier. It stays rejected. |
| `POST /pours/:id/decisions` | engineer | Gives the overdue patch at `zone` and `layer` another `cover_minutes`. |
| `POST /pours/:id/volumes` | engineer | Revises the patch at `zone` and `layer` to `liters`. |
| `POST /pours/:id/stop` | engineer | Stops the pour for good. |

A correction, an acceptance, a decision, a revision and a stop each need a `note`. A verdict, a report and a discard may have one.

Warnings only appear in the status, so poll it during a pour. Each has a `kind`:

| Kind | What it means |
|-|-|
| `deliveries_behind` | Too little concrete is expected to cover this patch by its `due`, or to fill it in time for its zone to rest first. `liters_needed` and `liters_expected` are counted up to `needed_by`. |
| `blocked_by_rise` | A rest will keep this patch from being covered in time, however much concrete comes. |
| `deadline_near` | This patch is due in 20 minutes or less. |
| `needs_decision` | This patch is overdue. |
| `rejected_in_pier` | This patch has `liters` of a rejected load that hasn't been accepted. |
| `volume_in_doubt` | This patch's `measured` volume is too far from its `approved` one. |
| `clock_behind` | The server's `clock` is over a minute behind the pour's last change, so nothing is assigned. |
| `report_overdue` | This load's assignment has lapsed. Stop placing it, and report what went in. |

## Limits

- **Some entries can't be put right.** A mistyped report, discard or `batched_at` stays in the record, and a ticket can't be corrected to less than was reported and discarded from it. A decision that gives too long can't be shortened.
- **The service only knows what it's told.** Concrete that hasn't been reported has no deadline, and a ticket that was rejected in one pour is unknown to the next.
- **The forecast is slow to notice that trucks have stopped,** because its rate covers the last hour.
- **One warning can hide another.** While one zone has `blocked_by_rise`, the next can fall behind with no `deliveries_behind`.
- **A miss can be recorded after the crew has acted.** A patch whose volume is in doubt doesn't cover the one below until it's revised. A late report can cause a second miss straight after the decision that it waited for.
- **Every patch has to get some concrete,** since a volume can't be revised to 0.
- **The server's clock has to be right.** A wrong one can let an expired load be assigned or end a rest early, often with no warning. Nobody can correct a pour's time.
- **A retry is only safe for about a day.** After that, its `Idempotency-Key` is forgotten and the write is done again.
- **Any member can put another on a crew,** and so bury their list of pours. Nobody can leave a crew.
- **One member can take a lot of memory.** 1,500 corrections with long notes and a key each took 735 MB, and that isn't a ceiling. Set `STET_MEMORY` to limit the whole server. With `STET_MEMORY=512M`, the same corrections took 260 MB, because the server stopped keeping their replies, so a retry could get 409 `already_done`. At three quarters of the limit, writes that add data get 507, and reads go on.

## What's proved

`stet prove` shows that these hold for every input, and not only for those that a test tried.

**No saved change breaks these rules,** whichever request makes it:

- A load is only assigned while it's *usable*, which means approved, not rejected and not expired. Nothing is assigned to a held or resting zone, after a stop, or while the clock is over a minute behind the pour's last change.
- No layer is started until the whole layer below is full, and no patch is assigned more than it still needs.
- Every delivered liter is placed, waiting or discarded, and the liters placed from the trucks equal those in the patches.
- A patch is only full when it's within tolerance of its approved volume, and it then stays full with those liters.
- No concrete is reported in a zone with an overdue patch. A deadline can't be put off early, and a missed one stays until a decision records it.
- A pour's plan and the crew's entries are never changed or removed, and its time never goes back.
- Only the crew can change a pour, and each of them only in their own job.

**A pour does what it's asked:**

- A usable load that has concrete left and isn't already assigned gets an assignment whenever a zone can take it, unless the clock is behind or the record has reached its size limit. Of those zones, it goes to the one with the earliest deadline, for as much as fits.
- A report that fits its assignment is taken, unless the zone has an overdue patch. It's marked late exactly when concrete went in and the assignment had lapsed by the time of the report.
- A load can always be rejected once, and an unfinished pour can always be stopped once. Corrections, acceptances, decisions and revisions are only refused for the reasons in NOTES.md.

**The crew is shown what was saved:**

- The record has every load with its entries, every patch and every missed deadline.
- An assignment's `place_by` is never after its load's expiry, a stop, or the rejection of that load or of an unaccepted one in its zone.
- The status warns of each reason for a hold, each lapsed assignment and a clock that's behind. Unless the pour is stopped, it warns of each deadline throughout its last 20 minutes.
- The status passes on whatever the forecast finds. The forecast never expects more than is left in the loads that are neither rejected nor expired, plus what will come at the present rate.

**Outsiders are kept out.** When someone who isn't on the crew asks for a pour, nothing that has happened in it changes their answer.

The proofs go by what has been reported, and they trust the server's clock, the store and the sign-in library. They say nothing about a request that panics, which saves nothing.

## What's only tested

`stet test --thorough --scripts` runs these tests.

- **The rest of the forecast is only tested,** so it isn't proved that `deliveries_behind` comes when it should, or has the right liters. It's compared on random plans with a slow, simple model of a pour, and with what happens when trucks keep to their rate.
- **The same model checks** each zone's state, the exact deadlines, ties between zones, and that no warning or miss is made up. It also checks the rise over a whole pour, which is only proved in separate steps.
- **Reading requests and writing replies is tested** on the whole server, in simulation. That covers the JSON, which refusal is given, changes to the crew, retries, simultaneous requests, data from earlier releases, crashes and disk faults. It also covers what outsiders get from the lists of pours and crews, or from a retry. Nothing checks what they could learn from how long a reply takes.
- **The limits of 100 people in a crew and 1,000 pours for a member** are checked on every write.
- **Speed** is only measured. In a pour of 200 trucks, a change took under 30 ms. With every size limit reached (slow/record_limits.sh, which is run by hand), the slowest request took about 0.2 s.

## Where things are

SPEC.md is the owner's brief, and NOTES.md has the rules that must always hold and the finer ones. In src, start with pour.stet, whose parts are in src/pour. safety.stet repeats the rules on purpose, so that the proofs have something independent to hold the code to. The tests of the whole server are in src/scenes, by subject, and the slow model is in src/model.
