# Reviews

## 2027-01-09, at 043d948

### Bugs
**1. Someone whose name is an email address can't be put on a crew, or taken off one.**
- Input: `POST /join` as `tina@site.example`, which gets 200, and she can log in. An engineer then sends `PUT /pours/:id/crew/tina@site.example` with `{"role": "tester"}`. It's the same with `%40`, and for `tina@site`.
- Right answer: 204, since NOTES.md says that any member can be put on a crew. Or else `/join` refuses the name.
- What it did: 404 "Nobody has that name.", so that account can never test or place.
- It also keeps access from being ended. `ann@site.example` plans a pour, and makes `eve` an engineer. Eve's `DELETE /pours/:id/crew/ann@site.example` should get 204, since an engineer "can change anyone's role but their own". It got the same 404, and so did a `PUT`, though `GET /pours/:id/crew` lists that name. Ann stayed an engineer, and then stopped the pour for good.

**2. A load that was batched a moment ago can be refused as batched in the future.** This is minor, and a retry works.
- Input: a script on the server's machine sends `POST /pours/:id/loads` with a `batched_at` of Python's `datetime.now(timezone.utc).isoformat()`, which has microseconds.
- Right answer: 201, since that time has passed, by the server's own clock, before the request is sent.
- What it did: 400 `batched_in_future`, for 156 of 200 loads. With the time cut to whole milliseconds, it took all 200.

### For the owner to decide
README.md or NOTES.md names each of these but the last. I tried each, and it could hurt a crew.
- **A slip in a report can't be put right.** A truck of 8,000 is entered as 80,000, assigned 9,000, and reported as assigned. The patch is then full with 1,000 liters that never came, and a correction to 8,000 gets `less_than_used`.
- **Nor can a ticket whose surplus was discarded.** After 72,000 of those 80,000 are discarded, a correction to 8,000 gets `less_than_used`, so the record keeps waste that never happened. This is the first open question in NOTES.md.
- **Nor can a mistyped `batched_at`.** With yesterday's date, a good truck is expired, and its ticket can't be entered again.
- **A rejected truck can silence `deliveries_behind`.** A patch needs 7,000 liters, and the only truck is assigned to it and then rejected. There's only `report_overdue` until the foreman reports 0 liters.
- **The warning can come late when deliveries stop.** With a 60-minute limit, one truck fills layer 1 of both zones, and no more come. The first `deliveries_behind` came after 30 minutes.
- **A covered patch can be recorded as missed.** With the default tolerance of 0, layer 2 is reported at its mark with 4,999 of 5,000 liters, 89 minutes before layer 1 is due. Unless the engineer revises it in time, the record says for good that layer 1 missed its deadline.
- **A patch that turns out to need no concrete can't be finished,** since a revision to 0 gets 400. The owner has already chosen that.
- **A wrong clock.** A load was refused as expired, the clock was set back an hour, and the load was assigned with no warning. In another pour, one change was saved with the clock a day ahead, and once that was put right, a fresh truck was expired.
- **Anyone can bury a member's list of pours.** A stranger put the foreman on 50 pours, which pushed the real one off the first page. The foreman can't leave them.
- **A retry is only safe for about a day,** which README.md doesn't say. A correction to 7,000 was followed by one to 7,500. Sent again under its `Idempotency-Key`, the first changed nothing after 23 hours, but after 26 it set the load back to 7,000.

### What else I tried, and found nothing in
- Odd numbers, notes, tickets, names, dates, cursors and unknown fields. Strangers, 16 repeats at once, a key reused by another caller or for another load, and a repeat after a kill.
- Data and keys that the release before corrections saved, a second server on the same data, and data files cut short. With the journal cut, it refuses to start.
- 17,000 random writes to 80 pours at once, in real time with limits of a minute or two. After each, a checker of my own held the record against the rules on liters, corrections, verdicts, layers, rests, tolerances and missed deadlines.
- 2,000 trucks of 100,000,000 liters in the largest plan, 2,000 corrections of one load, and test/full_pour.py. No request that I timed took over 30 ms. I didn't run slow/record_limits.sh.
