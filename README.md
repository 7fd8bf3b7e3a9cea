# Concrete pour sequence guide

An HTTP service that tells a viaduct crew where each arriving load of concrete should go. A pour is divided into *zones* and *layers*, and one zone of one layer is a *patch*. The service sends each approved load to the patch whose concrete will stiffen first, warns when deliveries are falling behind, and keeps a record of which load went where and of every missed deadline.

## Running it

    stet build
    tmp/main

It listens on `HOST` and `PORT` (127.0.0.1:8080), and keeps its data in the folder `DATA` (data/). Anyone who can reach it can make an account, so keep it on the site's own network.

This takes one truck through a pour:

```sh
send() { curl -s -X "$2" "127.0.0.1:8080$3" -H "Authorization: Bearer $1" ${4:+--json "$4"}; echo; }
field() { python3 -c "import json, sys; print(json.load(sys.stdin)['$1'])"; }
join() { curl -s 127.0.0.1:8080/join --json "{\"name\": \"$1\", \"password\": \"a long password\"}" | field token; }
eve=$(join eve) tom=$(join tom) fay=$(join fay)

pour=/pours/$(send $eve POST /pours '{
  "name": "Pier 4", "load_life_minutes": 90, "max_rise_mm_per_hour": 600,
  "layers": [{"thickness_mm": 300, "cover_minutes": 120}, {"thickness_mm": 300, "cover_minutes": 120}],
  "zones": [{"name": "north", "liters": [9000, 9000]}, {"name": "south", "liters": [30000, 30000]}]
}' | field id)
send $eve PUT $pour/crew/tom '{"role": "tester"}'
send $eve PUT $pour/crew/fay '{"role": "foreman"}'

send $tom POST $pour/loads "{\"ticket\": \"T1\", \"liters\": 8000, \"batched_at\": \"$(date -u +%FT%TZ)\"}"
send $tom POST $pour/loads/1/test '{"verdict": "approved"}'
send $fay POST $pour/loads/1/assignments    # north, layer 1, 8000 liters
send $fay POST $pour/loads/1/placements '{"assignment": 1, "liters": 8000}'
send $fay GET $pour                         # warns that deliveries are behind
send $eve GET $pour/record
```

In a plan, a zone lists its liters for each layer from the bottom up, and may stop below the top. `cover_minutes` is how long a patch of that layer may lie uncovered, and `load_life_minutes` is how long a load lasts from batching.

## The API

Bodies are JSON, times are RFC 3339, and loads and layers are numbered from 1. A refusal has an `error` code and a `message`. A write can be retried safely under the same `Idempotency-Key` header.

| Request | Who | What it takes, or does |
|-|-|-|
| `POST /join`, `POST /login` | anyone | `name`, `password`. Returns a bearer `token`, which `POST /logout` ends |
| `POST /pours` | any member | A plan. The caller becomes its engineer |
| `GET /pours` | any member | Their pours, 50 at a time. Pass `next` back as `?from=` |
| `GET /pours/:id` | crew | The status: the next zone, warnings, each zone's state, and the loads on site |
| `GET /pours/:id/record` | crew | The plan, each load with its placements, and each missed deadline |
| `GET /pours/:id/crew` | crew | Who is on the crew |
| `PUT`, `DELETE /pours/:id/crew/:name` | engineer | `role`: `engineer`, `tester` or `foreman` |
| `POST /pours/:id/loads` | tester, foreman | `ticket`, `liters`, `batched_at` |
| `POST /pours/:id/loads/:load/test` | tester | `verdict`: `approved` or `rejected`, and an optional `note` |
| `POST /pours/:id/loads/:load/assignments` | foreman | Chooses a zone. The reply's `open_assignment` says where, how much, and by when |
| `POST /pours/:id/loads/:load/placements` | foreman | `assignment` (its number), the `liters` that went in, which may be 0, and an optional `note` |
| `POST /pours/:id/loads/:load/discards` | foreman | `liters`, and an optional `note` |
| `POST /pours/:id/decisions` | engineer | `zone`, `layer`, `cover_minutes`, `note`. Gives an overdue patch that much longer |
| `POST /pours/:id/stop` | engineer | `note`. Ends the pour for good |

Warnings are in the status, so poll it during a pour. Each has a `kind`:

| Kind | Meaning |
|-|-|
| `deliveries_behind` | What's on site, and what will come at the present rate, won't cover this patch in time |
| `blocked_by_rise` | The permitted rise won't let this patch be covered in time, however much comes |
| `needs_decision` | This patch has passed its limit, and its zone is held for the engineer |
| `report_overdue` | This load's assignment has lapsed. Stop placing it, and report what went in |

## What's proved

These hold for every change to a pour (src/safety.stet, and the claims in src/pour.stet, src/zone.stet and src/load.stet):

- A load is only assigned while it's approved, not rejected and not expired.
- No layer is assigned or started while any zone has an unfinished patch below it, and no patch gets more than its volume.
- Every delivered liter is placed, waiting or discarded, none of those is negative, and the liters placed from the trucks equal the liters in the patches.
- A patch has a deadline from its first concrete until it's covered, and adding concrete never extends one. A zone with an overdue patch is given no assignment and takes no concrete, and a passed deadline stays until a decision records it.
- A layer isn't assigned in a zone until the patch below has been full for as long as the plan's rise requires.
- Among the zones that the status calls open, a load goes to one with the earliest deadline.
- No stored placement, rejection or decision is ever changed or removed.

A pour can only be read with a permit, and it's proved that one is only given for a member of its crew whose role allows the action. That each route asks for the right caller and action is only tested.

## What's only tested, or checked as it runs

- **Tested:** that a load *is* assigned whenever it can be, the exact deadlines, and the record's placements and misses, against a slow model. The forecast, the warnings and the JSON replies are tested by example. So are requests at the same time, crashes, power losses and disk faults, in simulation.
- **Checked on every write:** only a pour's crew changes it, only its engineer changes the crew, and no pour is removed.
- **Size:** a pour is saved whole at each change. At every limit at once (slow/record_limits.sh), the slowest request took under 0.1 s, and in a pour of 200 trucks a change took at most 10 ms.

The service only knows what it's told, so it can't stop a crew that pours without an assignment. NOTES.md has the choices made where the spec is silent.
