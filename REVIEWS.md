# Reviews

## 2027-01-09, at 043d948

### Bugs
**1. Someone whose name is an email address can't be put on a crew, or taken off one.**
- Input: `POST /join` as `tina@site.example`, which gets 200, and she can log in. An engineer then sends `PUT /pours/:id/crew/tina@site.example` with `{"role": "tester"}`. It's the same with `%40`, and for `tina@site`.
- Right answer: 204, since NOTES.md says that any member can be put on a crew. Or else `/join` refuses the name.
- What it did: 404 "Nobody has that name.", so that account can never test or place.
- It also keeps access from being ended. `ann@site.example` plans a pour, and makes `eve` an engineer. Eve's `DELETE /pours/:id/crew/ann@site.example` should get 204, since an engineer "can change anyone's role but their own". It got the same 404, and so did a `PUT`, though `GET /pours/:id/crew` lists that name. Ann stayed an engineer, and then stopped the pour for good.

**2. A load that was batched a moment ago can be refused as batched in the future.** This is minor, and a retry works.
- Input: a script on the server's machine sends `POST /pours/:id/loads` with a `batched_at` of Python's `datetime.now(timezone.utc).isoformat()`, which has microseconds.
- Right answer: 201, since that time has passed, by the server's own clock, before the request is sent.
- What it did: 400 `batched_in_future`, for 156 of 200 loads. With the time cut to whole milliseconds, it took all 200.

### For the owner to decide
README.md or NOTES.md names each of these but the last. I tried each, and it could hurt a crew.
- **A slip in a report can't be put right.** A truck of 8,000 is entered as 80,000, assigned 9,000, and reported as assigned. The patch is then full with 1,000 liters that never came, and a correction to 8,000 gets `less_than_used`.
- **Nor can a ticket whose surplus was discarded.** After 72,000 of those 80,000 are discarded, a correction to 8,000 gets `less_than_used`, so the record keeps waste that never happened. This is the first open question in NOTES.md.
- **Nor can a mistyped `batched_at`.** With yesterday's date, a good truck is expired, and its ticket can't be entered again.
- **A rejected truck can silence `deliveries_behind`.** A patch needs 7,000 liters, and the only truck is assigned to it and then rejected. There's only `report_overdue` until the foreman reports 0 liters.
- **The warning can come late when deliveries stop.** With a 60-minute limit, one truck fills layer 1 of both zones, and no more come. The first `deliveries_behind` came after 30 minutes.
- **A covered patch can be recorded as missed.** With the default tolerance of 0, layer 2 is reported at its mark with 4,999 of 5,000 liters, 89 minutes before layer 1 is due. Unless the engineer revises it in time, the record says for good that layer 1 missed its deadline.
- **A patch that turns out to need no concrete can't be finished,** since a revision to 0 gets 400. The owner has already chosen that.
- **A wrong clock.** A load was refused as expired, the clock was set back an hour, and the load was assigned with no warning. In another pour, one change was saved with the clock a day ahead, and once that was put right, a fresh truck was expired.
- **Anyone can bury a member's list of pours.** A stranger put the foreman on 50 pours, which pushed the real one off the first page. The foreman can't leave them.
- **A retry is only safe for about a day,** which README.md doesn't say. A correction to 7,000 was followed by one to 7,500. Sent again under its `Idempotency-Key`, the first changed nothing after 23 hours, but after 26 it set the load back to 7,000.

### What else I tried, and found nothing in
- Odd numbers, notes, tickets, names, dates, cursors and unknown fields. Strangers, 16 repeats at once, a key reused by another caller or for another load, and a repeat after a kill.
- Data and keys that the release before corrections saved, a second server on the same data, and data files cut short. With the journal cut, it refuses to start.
- 17,000 random writes to 80 pours at once, in real time with limits of a minute or two. After each, a checker of my own held the record against the rules on liters, corrections, verdicts, layers, rests, tolerances and missed deadlines.
- 2,000 trucks of 100,000,000 liters in the largest plan, 2,000 corrections of one load, and test/full_pour.py. No request that I timed took over 30 ms. I didn't run slow/record_limits.sh.

## 2027-01-09, a second review, at d9dff65

The code is as it was at 043d948, so the two bugs above still stand.

### Bugs
**3. Trucks that come too slowly get no `deliveries_behind`, when a zone has to rest after they've filled it.** The crew is shown no warning for as long as faster trucks could save the patch.
- Input: a load lasts 90 minutes, the rise is 600 mm an hour, and there are two layers of 300 mm with 120 minutes each. The one zone takes `[88000, 8000]`. A truck of 8,000 comes every 10 minutes from 10:00, and is approved, assigned and reported at once.
- Right answer: `deliveries_behind` for layer 1, from 10:20 to 11:29. The status itself gives 48,000 liters an hour at 11:00, with 32,000 to fill. That fills layer 1 at 11:40, and the zone then rests until 12:10, but is due at 12:00. README.md gives this warning when "what will come at the present rate won't cover this patch in time", and SPEC.md when "deliveries are falling behind". More trucks do cure it: with one every 8 minutes, nothing is missed.
- What it did: it warned until the third truck came at 10:20, and then `warnings` was empty for 70 minutes. At 11:30 it gave `blocked_by_rise`, which means that it's too late however much comes. At 12:00 the patch missed its deadline, though the trucks had never slowed.
- That was the whole server on a test's clock. I saw it in the built server in real time too, with layers of 600 mm, `[48000, 16000]` and a truck every 15 minutes. There was no warning from minute 15 to 59, and then `blocked_by_rise`. The zone ended up with a `ready_at` 15 minutes after its `due`.

### For the owner to decide
These are beside the ten above. I tried each on the plan of the ticket's cases.
- **Nothing warns of a deadline while enough concrete stands on site, even untested.** T1 fills layer 1 at 10:00. T2 comes at 10:40, and nobody tests it. At 11:59 there's no warning, and at 12:01 both patches have missed.
- **Concrete that isn't reported has no deadline.** T1 is assigned at 10:00, and the foreman forgets to report. At 11:29 there's no warning, and at 12:10 only `report_overdue`. The miss of 12:00 appears once it's reported.
- **A mistyped decision can't be shortened.** After `cover_minutes` of 600 for 60, a second decision gets `not_overdue`. The patch was built over ten hours after it was begun, with no further decision.
- **A late report can cancel the decision that it waited for.** North gets 1,000 liters at 10:00, and is assigned the rest at 10:10. At 12:20 the engineer gives it until 13:20, so that the report can be taken. North is then held again at once, and the record has a second miss, dated 12:10.
- **A truck that's rejected in one pour is unknown to the next.** The same crew entered the same ticket in a second pour, and it was approved and assigned with no warning.
- **One member can take more memory than README.md's 370 MB.** 1,500 corrections of one load, each with a 500-byte note and its own `Idempotency-Key`, took 700 MB in 9 seconds, and as much after a restart. With `STET_MEMORY=512M` it stayed near 260 MB, and others could still write.

### What else I tried, and found nothing in
- 76 restarts, most by a kill, while 12 callers made 21,000 writes and retried them under their keys. Each pour's totals matched what had been acknowledged.
- The data folder moved, deleted, replaced or copied while in use, or reached through a link, and a journal that can't grow. Writes get 503 or 507 when they can't be saved, though one still went into the folder just after it was moved.
- Data from four older releases (8782eb2, 6d20ba0, 161d0ee and 2f916d7), stopped or killed with an assignment open. Going back to each is refused, and harms nothing.
- 38 odd member names, of which only `x@` failed, as in bug 1. Tickets in other scripts, repeated JSON fields, numbers near 2^32 and 2^63, a logout across a kill, and retries when memory is short.
- 50 callers placing and 10 polling at once, in a pour of 50 zones and 2,000 trucks: no 5xx, and the slowest reply took 1.8 s. The run to every limit (slow/record_limits.sh) passes in 10 minutes, with no request over 0.1 s.
