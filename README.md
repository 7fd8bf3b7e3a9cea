# Concrete pour sequence guide

An HTTP service that tells a viaduct crew where each arriving load of concrete should go. A pour is divided into *zones* and *layers*, and one zone of one layer is a *patch*. The service sends each approved load to the patch whose concrete will stiffen first, warns when deliveries are falling behind, and keeps a record of which load went where, what each patch took, and every missed deadline.

## Running it

    stet build
    tmp/main

It listens on `HOST` and `PORT` (127.0.0.1:8080), and keeps its data in the folder `DATA` (data/). Anyone who can reach it can make an account, so keep it on the site's own network.

This takes one truck through a pour:

```sh
send() { curl -s -X "$2" "127.0.0.1:8080$3" -H "Authorization: Bearer $1" ${4:+--json "$4"}; echo; }
field() { python3 -c "import json, sys; print(json.load(sys.stdin)['$1'])"; }
join() { curl -s 127.0.0.1:8080/join --json "{\"name\": \"$1\", \"password\": \"a long password\"}" | field token; }
eve=$(join eve) tom=$(join tom) fay=$(join fay)

pour=/pours/$(send $eve POST /pours '{
  "name": "Pier 4", "load_life_minutes": 90, "max_rise_mm_per_hour": 600,
  "layers": [{"thickness_mm": 300, "cover_minutes": 120}, {"thickness_mm": 300, "cover_minutes": 120}],
  "zones": [{"name": "north", "liters": [9000, 9000]}, {"name": "south", "liters": [30000, 30000]}]
}' | field id)
send $eve PUT $pour/crew/tom '{"role": "tester"}'
send $eve PUT $pour/crew/fay '{"role": "foreman"}'

send $tom POST $pour/loads "{\"ticket\": \"T1\", \"liters\": 8000, \"batched_at\": \"$(date -u +%FT%TZ)\"}"
send $tom POST $pour/loads/1/test '{"verdict": "approved"}'
send $fay POST $pour/loads/1/assignments    # north, layer 1, 8000 liters
send $fay POST $pour/loads/1/placements '{"assignment": 1, "liters": 8000}'
send $fay GET $pour                         # warns that deliveries are behind
send $eve GET $pour/record
```

In a plan, a zone lists its liters for each layer from the bottom up, and may stop below the top. `cover_minutes` is how long a patch of that layer may lie uncovered, and `load_life_minutes` is how long a load lasts from batching. No layer may be thicker than `max_rise_mm_per_hour`, so split one that is.

No patch takes exactly what was planned. A report may give `liters_to_fill`, the foreman's measure of what the patch still needs, where 0 means that it's at its mark. Its `liters` may then be anything up to all that's left in the truck. The patch's *measured* volume is all that's in it plus that need, and its *approved* volume is the plan's until the engineer revises it. If they differ by more than the plan's `tolerance_percent` of the approved one (0 to 20, and 0 if it's left out), the patch isn't full, and its zone is held until the engineer revises it.

If a ticket's liters were mistyped, correct them. The load, the totals, new assignments and the forecast then go by the new number. Every load lists its `corrections`, oldest first, each with `from`, `to` and `signed`, so the first `from` is what was first entered.

## The API

Bodies are JSON, times are RFC 3339, and loads and layers are numbered from 1. A refusal has an `error` code and a `message`. A write can be retried safely for about a day under the same `Idempotency-Key` header. It isn't done again, and a reply that shows a load shows it as it stands now.

| Request | Who | What it takes, or does |
|-|-|-|
| `POST /join`, `POST /login` | anyone | `name`, `password`. Returns a bearer `token`, which `POST /logout` ends |
| `GET /healthz` | anyone | Answers 200 while the server is up |
| `POST /pours` | any member | A plan. The caller becomes its engineer |
| `GET /pours` | any member | Their pours, 50 at a time. Pass `next` back as `?from=` |
| `GET /pours/:id` | crew | The status: the next zone, warnings, each zone's state, and the loads on site |
| `GET /pours/:id/record` | crew | The plan, each load with its placements, each patch with its volumes and revisions, and each missed deadline |
| `GET /pours/:id/crew` | crew | Who is on the crew |
| `PUT`, `DELETE /pours/:id/crew/:name` | engineer | `role`: `engineer`, `tester` or `foreman` |
| `POST /pours/:id/loads` | tester, foreman | `ticket`, `liters`, `batched_at` |
| `POST /pours/:id/loads/:load/test` | tester | `verdict`: `approved` or `rejected`, and an optional `note` |
| `POST /pours/:id/loads/:load/assignments` | foreman | Chooses a zone. The reply's `open_assignment` says where, how much, and by when |
| `POST /pours/:id/loads/:load/placements` | foreman | `assignment` (its number), the `liters` that went in, which may be 0, and an optional `liters_to_fill` and `note` |
| `POST /pours/:id/loads/:load/discards` | foreman | `liters`, and an optional `note` |
| `POST /pours/:id/loads/:load/corrections` | tester, foreman | `liters`, `note`. Sets the load's delivered liters, to no less than has been placed, discarded by the foreman or is now assigned from it |
| `POST /pours/:id/loads/:load/acceptance` | engineer | `note`. Lets work go on over a rejected load that's in the pier. The load stays rejected, and shows its `acceptance` |
| `POST /pours/:id/decisions` | engineer | `zone`, `layer`, `cover_minutes`, `note`. Gives an overdue patch that much longer |
| `POST /pours/:id/volumes` | engineer | `zone`, `layer`, `liters` (at least 1), `note`. Sets the approved volume of a patch that isn't full, and ends its doubt. If that's just what's in it, it's full |
| `POST /pours/:id/stop` | engineer | `note`. Ends the pour for good |

Warnings are in the status, so poll it during a pour. Each has a `kind`:

| Kind | Meaning |
|-|-|
| `deliveries_behind` | What's on site and can be used, and what will come at the present rate, won't cover this patch by its `due`, or won't fill it in time for its zone to rest before then. `liters_needed` and `liters_expected` are counted to `needed_by`, which is `due` or the latest start of that rest |
| `blocked_by_rise` | The permitted rise won't let this patch be covered in time, however much comes |
| `deadline_near` | This patch is `due` in 20 minutes or less, whatever is on site or assigned. These come soonest first, and a stopped pour has none |
| `needs_decision` | This patch has passed its limit, and its zone is held for the engineer |
| `rejected_in_pier` | This patch has these `liters` of a rejected load. Unless its zone is finished, it's held until the engineer accepts the load |
| `volume_in_doubt` | This patch's `measured` volume is outside the tolerance of its `approved` one, so look for a void or a leak. Its zone is held until the engineer revises it |
| `clock_behind` | The server's `clock` is more than 60 seconds behind the pour's last change, and nothing is assigned until it isn't |
| `report_overdue` | This load's assignment has lapsed. Stop placing it, and report what went in |

## Limits

- **Some entries can't be put right.** A mistyped report, discard or `batched_at` stays in the record, and a ticket can't be corrected to less than was reported and discarded from it. A decision that gives too long can't be shortened.
- **The service only knows what it's told.** Concrete that hasn't been reported has no deadline, and a ticket that was rejected in one pour is unknown to the next.
- **The forecast is slow to notice that trucks have stopped,** because its rate covers the last hour.
- **One warning can hide another.** While one zone has `blocked_by_rise`, the next can fall behind with no `deliveries_behind`.
- **A miss can be recorded after the crew has acted.** A cover whose volume is in doubt doesn't count until it's revised. A late report can cause a second miss straight after the decision that it waited for.
- **Every patch has to get some concrete,** since a volume can't be revised to 0.
- **The server's clock has to be right.** A wrong one can let an expired load be assigned or end a rest early, often with no warning. Nobody can correct a pour's time.
- **A retry is only safe for about a day.** After that, its `Idempotency-Key` is forgotten and the write is done again.
- **Any member can put another on a crew,** and so bury their list of pours. Nobody can leave a crew.
- **One member can take a lot of memory.** 1,500 corrections with long notes and a key each took 735 MB, and that isn't a ceiling. Set `STET_MEMORY` to limit the whole server. With `STET_MEMORY=512M`, the same corrections took 260 MB, because the server stopped keeping their replies, so a retry could get 409 `already_done`. At three quarters of the limit, writes that add data get 507, and reads go on.

## What's proved

Here a *measure* is a report's `liters_to_fill`, and a zone is *open* when it needs concrete, has no truck assigned, and no rule below keeps one from it. The record is *full* once it has 10,000 placements, discards, corrections, decisions and revisions in all. Read these rules with "Where the proofs stop", below.

**Every save keeps to these,** whichever route makes it (src/safety.stet, `State.rules` in src/state.stet, and the claims on `Pour`, `Zone` and `Load`):

- A load is only assigned while it's approved, not rejected and not expired, and never after a stop. A stop can't be undone.
- No layer is assigned or started until every zone has finished the layers below it. No patch is assigned more than it still needs.
- A patch is only full when what's in it is within the plan's tolerance of its approved volume, so an empty one never counts as cover. A full patch isn't added to, revised or reopened.
- Nothing is assigned to a zone whose volume is in doubt, and only a revision of that patch ends the doubt. A patch only gets a measure from a report on it.
- Every delivered liter is placed, waiting or discarded, and none of those is negative. The total placed from the trucks equals the total in the patches.
- A patch has a deadline from when its first concrete is reported until the patch above is full. A zone's top patch has one until it's full itself. A deadline can't be put off before it passes, and once it has passed, it stays until a decision records it.
- While a zone has an overdue patch, nothing is assigned to it, and no concrete can be reported in it.
- Nothing is assigned to a zone with rejected concrete in it until the engineer accepts that load. Only a rejected load with no open assignment can be accepted. Accepting it doesn't bring back an assignment that its rejection ended.
- A layer isn't assigned in a zone until the patch below has been full for as long as the plan's rise requires. A new pour has no layer thicker than one hour's rise. Together, those two keep a zone's rise over any stretch of time within what's permitted for that time and one hour more. That last step is proved by itself, and only tested on whole pours. It goes by the planned thicknesses, whatever a patch really took.
- No pour is removed or started afresh. Its plan, deliveries as first entered, verdicts, acceptances, discards, corrections, placements, decisions and revisions are never changed or removed. An assignment stays as it was given until it's reported.
- A load's corrections lead from the liters that were first entered to those that it has now, and each has a note. A correction doesn't change the load's verdicts, expiry or assignment.
- A pour's time never goes back before its last change. If the server's clock is more than a minute behind that, nothing is assigned.
- Only a pour's crew changes it. Only a tester gives a verdict. Only a foreman assigns, reports or discards. Only an engineer decides, revises, accepts, stops or changes the crew, and an engineer can't receive trucks or correct them.

**A pour does what it's asked** (src/pour.stet):

- A truck is only refused as `batched_in_future` if it was batched in a later millisecond than the pour's time.
- A load that's approved, not rejected and not expired, with concrete left and no open assignment, is assigned whenever a zone is open, unless the record is full or the clock is behind. It goes to the open zone with the earliest deadline, for as much as fits. It's given no longer than its expiry, that zone's deadlines or its patch's time limit allow.
- A report is taken if it fits its assignment, or has a measure and fits what's in the truck, unless the zone has an overdue patch. The patch's time limit counts from no later than the assignment, however late the concrete is reported. A report is marked late when some concrete went in and the assignment had lapsed, and never otherwise.
- After a report, the patch needs what was measured, or with no measure, what it needed before less what went in. It's in doubt if the measure is outside tolerance, and never otherwise. If it isn't in doubt and needs no more, it's full.
- A revision is taken unless the patch is full, has an open assignment or already holds more than the new volume, its zone has an overdue patch, or the record has no room for a decision. The patch then needs the new volume less what's in it, and is full if that's nothing.
- A correction is taken unless it changes nothing, it leaves too little for the load's placements, discards and open assignment, or the record is full. It's recorded with who made it, when and why. What's waiting changes by the difference, or what's discarded if the rest of the load counts as that. It makes no untested, rejected or expired load usable, and changes no patch or other load.
- Only an overdue patch can be decided. It always can be, unless the record is full and has 1,000 decisions and revisions.
- A load can always be rejected, once, and an unfinished pour can always be stopped. A rejected load with liters placed and no open assignment can always be accepted, once.
- An acceptance covers that one load, and decides no overdue patch. A revision decides none either, and neither a decision nor a revision accepts a load.

**What the crew is shown** (src/views.stet, src/record.stet, src/status.stet and src/forecast.stet):

- An open assignment has the zone, layer and liters that were assigned. Its `place_by` is never after the load's expiry. It's cut short by a stop, or by the rejection of that load or of one that's in its zone. That it stays cut short after an acceptance is only tested.
- The record has every load, with its verdicts, acceptance, discards, corrections and placements as they were stored, and the liters that were first entered. It has every patch, with its volumes, `filled_at` and revisions, and every missed deadline.
- The totals of delivered, placed, waiting and discarded liters are those of the loads.
- The status has each zone's true `ready_at`, `due` and `liters_to_fill`, and calls it `open` exactly when it is, even if the clock is behind or the record is full.
- The status warns of a clock that's behind, and of every overdue patch, volume in doubt, lapsed assignment and patch with rejected concrete that hasn't been accepted. Unless the pour is stopped, it warns of every patch's deadline throughout its last 20 minutes.
- The status also warns of every shortfall or blocked patch that the forecast finds, with the forecast's liters and `needed_by`. The forecast never expects more than is left in the loads that are neither rejected nor expired, plus what will come at the present rate. **The rest of the forecast is only tested,** including that rate, so it isn't proved that `deliveries_behind` comes when it should, or has the right liters.

**Outsiders are kept out** (src/access.stet and src/privacy.stet). A route can only read a pour for a member of its crew whose role allows the action. When someone else asks for it, nothing that has happened in the pour or its crew makes any difference to their answer.

### Where the proofs stop

- They go by what has been reported. Concrete that's in the pier but not yet reported starts no deadline and holds no zone. A top patch that's filled by one report can be marked late, but never misses a deadline.
- They don't cover reading a request or writing its reply. So it's only tested that a request acts on the load, zone and liters that it names, is signed with the caller's name, is read at the present time and gets the right JSON. The same goes for which refusal is given when several apply, and the order of the record's lists.
- It isn't proved that an engineer can put someone on the crew or take them off. That's tested, with email addresses and other odd names.
- The proof about outsiders doesn't cover `GET /pours`, the list of a crew, a reply that's stored for a repeated request, or how long a reply takes. All but the last are tested.
- They believe the server's clock. If it's set back, a missed deadline or an expiry can be undone, unless a change to the pour was saved after it. That several small steps back are noticed, once they add up to over a minute, is only tested.
- They trust the store and the sign-in library, and say nothing of a request that panics, which saves nothing.

## What's only tested, or checked as it runs

- **Tested against a slow model,** on random plans and with a stop: the forecast, each zone's state, the exact deadlines and `place_by`, ties between zones, when a discard is allowed, the rise itself, the order of the warnings, and that no warning or missed deadline is made up.
- **Tested by pouring on,** in small pours of two layers, with no patch full yet and loads that last: when trucks keep to the status's rate, some begun patch misses just if the status forecast a miss.
- **Tested on the whole server, in simulation:** each route as each kind of caller, that an outsider's replies are the same with and without another crew's pour, requests at the same time, what a repeated request is shown, pours that earlier releases saved, crashes, power losses and disk faults.
- **Checked on every write:** the limits of 100 people in a crew and 1,000 pours for a member. `State.rules` also checks its proved rules again, and tests show that they refuse bad changes.
- **Size:** a pour is saved whole at each change. At every limit at once (slow/record_limits.sh), the slowest request took about 0.2 s, and in a pour of 200 trucks a change took under 30 ms. With 2,000 trucks on site and 100 deadlines, the status took about 50 ms.

The service only knows what it's told, so it can't stop a crew that pours without an assignment. NOTES.md has the choices made where the spec is silent.
