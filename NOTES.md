# Notes

## Rules that must always hold
1. Concrete that is untested, rejected or expired is never assigned, even after a correction.
2. No layer is started over an unfinished one, and no patch is assigned more than it still needs.
3. Every delivered liter is placed, waiting or discarded, and the liters that left the trucks are the liters in the pier.
4. Nothing goes on top of a patch that has passed its time limit until the engineer has decided.
5. Nothing is assigned to a zone with rejected concrete that the engineer hasn't accepted, or with a volume in doubt.
6. Nothing is assigned after a stop, which is for good, or while the clock is more than a minute behind the pour's last change.
7. No zone starts a layer sooner than the permitted rise allows, counted from when the patch below was full. Over any stretch of time, no zone rises by more than is permitted for that time and one hour more, unless its pour was planned before thick layers were refused.
8. A patch is only full when what's in it is within tolerance of its approved volume. No measure or revision then changes what's in it, or reopens it.
9. The foreman is never given longer than an assignment lasts, and concrete that's reported after it has lapsed is marked late.
10. The record never loses a load, a verdict, a placement, a measure, a discard, a correction, a decision, a revision, an acceptance or a missed deadline. It always shows the liters that were first entered for a load, and who made each correction, when and why.
11. In a pour that isn't stopped, the status warns of every patch's deadline throughout its last 20 minutes.
12. The forecast never counts on a rejected or expired load's unplaced concrete.
13. Only a pour's crew can see it, and each of them can only do their own job. An engineer can give a role to any other member while the crew has room, and can dismiss anyone else on it.

## Other rules
README.md explains the terms, and has the rules that aren't here.

### Plans and crews
- A plan is refused if a zone's rest before a layer would use up the time limit of the layer below.
- A person has one role in a pour. A pour may have several engineers, and one can change anyone's role but their own. Accounts and pours are never deleted, and a member's pours are listed newest first.
- A name may look like an email address, but nobody checks that it's theirs.

### Loads
- A ticket can be delivered once in a pour, whatever its letter case. It can't be batched in a later millisecond than the pour's present time, or before the year 0. Trucks are still recorded once the pour is stopped or complete.
- A load has expired at exactly its `expires_at`, and a rejection is final. What's left of a rejected or expired load counts as discarded, as soon as it has no open assignment.
- A load's delivered liters are those of its latest correction, wherever they're used. A correction changes nothing else but what's waiting, or what's discarded if the rest of the load counts as that. A load lists its `corrections` oldest first, each with `from`, `to` and `signed`.
- A load can be corrected more than once, whatever has become of it or the pour. A correction is refused with the first that applies of `no_such_load`, `record_full`, `no_change`, `less_than_used` (it's less than was placed and discarded) and `report_awaited` (it's less than that and the open assignment).

### Assignments and reports
- If zones tie for the earliest deadline, or none has one, the first in the plan is chosen. If no zone is open, the refusal is the first that applies of `pour_stopped`, `needs_decision`, `rise_limit`, `zones_in_use` and `pour_complete`.
- A truck is never held back while a zone can take it. So a patch is begun even when another zone's rest makes its miss certain, and the last truck can go to a less urgent zone while the most urgent one rests.
- A zone takes one truck at a time, and a truck has one assignment at a time. Both stay reserved until the foreman reports, even after the assignment lapses. For two pumps, plan two zones.
- An assignment lapses at the first of: its load's expiry or rejection, the rejection of a load that's in its zone, a deadline in its zone, its own patch's time limit, and a stop. No acceptance brings it back. One that an earlier release gave over rejected concrete lapsed at that rejection, so its `place_by` is before it was given.
- An assignment can't be changed, so report 0 liters to give it back. Such a report is never late, and starts no time limit. Concrete that went anywhere else can't be reported.
- A report without a measure can't exceed its assignment, and fills the patch if it meets the remaining need. One with a measure may give anything from 0 to all that's left in the truck.
- A report is taken even after its assignment has lapsed. But while its zone has an overdue patch, one with any liters or a measure is refused until the decision.

### Deadlines and rests
- A patch is still in time at exactly its deadline. A stopped pour's uncovered patches go on to miss theirs.
- A partly filled patch that's overdue needs a decision too, even for the rest of its own concrete. A top patch that one assignment fills has no joint, so it can be late but can't miss a deadline.
- Only an overdue patch can be decided. If its new deadline passes, that's another miss, and needs another decision. Concrete that's added to the patch afterward gets no more than the plan's limit.
- A rest starts at the report or revision that makes a patch full, and goes by the next layer's planned thickness. Nobody can waive it, and nothing paces the concrete within a patch.

### Holds
- Each reason for a hold needs its own entry from the engineer, and so does each rejected load. An engineer who won't accept a load stops the pour.
- While a zone is held, deadlines keep running, and the forecast takes no account of the hold. Other zones go on until they need its layer finished. An unfinished zone is `held` even in a stopped pour, and a finished one stays `done`.
- A rejected load holds each zone that got any of it, in whichever layer, and whether it was rejected before or after the report.
- An acceptance is refused with the first that applies of `not_rejected`, `report_awaited`, `nothing_placed` and `already_accepted`. It's taken even in a stopped or complete pour, or a full record.
- A patch's measured volume is what's in it plus the foreman's measure. It's in doubt if that's off by more than `tolerance_percent`, a whole number, of its approved volume.
- A patch needs what its latest measure or revision left it needing, less what has gone in since. The status and the forecast go by that even while its volume is in doubt.
- Any patch that isn't full can be revised, begun or not, even in a stopped pour. A revision to just what's in it makes it full as of then. A revision is refused with the first that applies of `no_such_patch`, `already_full`, `report_awaited` (the patch has an open assignment), `less_than_placed`, `needs_decision` (its zone has an overdue patch) and `record_full`.

### The status and its forecast
- A zone that could take a truck is shown as `open`, even if the clock is behind or the record is full.
- A stopped pour has no forecast and no `deadline_near`. Otherwise `deadline_near` comes whatever is on site or assigned, soonest first.
- The forecast counts an open assignment toward its own patch alone. Other concrete on site, tested or not, counts toward the patches that can be started before it expires. Placing is taken to need no time, and what's still to come is taken to last until it's needed.
- The forecast's rate is the liters that came in the last hour, leaving out what the foreman discarded, and loads that were rejected or arrived expired. A load that expires on site stays in the rate for its hour, and corrected liters count as having come when their truck did.
- In the first hour, the rate is measured from the first truck, over at least 30 minutes. That flatters steady trucks, so `deliveries_behind` can drop out for a few minutes after one comes.
- A patch gets one `deliveries_behind` at most. If it's short by its deadline, then `needed_by` is its `due`, and the liters count only deadlines, not rests.
- A begun patch that isn't full, with a layer above it in its zone, also has to be full one rest before its deadline. Up to and at that time, it gets `deliveries_behind` if it won't be, with that time as `needed_by`. Its `liters_needed` is then its own need, and what other patches must have sooner, to meet a deadline or to start such a rest. In a tie, the zone that's first in the plan is sooner. A patch that can no longer start its rest in time isn't counted toward another's rest.
- `blocked_by_rise` is given when the zone's own rest, or that of a zone which has to finish the layer below first, ends after the deadline.

### The clock
- Apart from `batched_at`, times are the server's. While its clock is behind a pour's last change, that pour's time stands still, and entries are dated at that change. A change to the crew doesn't count as one. `clock_behind` is only the refusal if the assignment would otherwise be given.
- A clock that's set back is only noticed while it's more than a minute behind that change. It undoes any expiry or miss that has come since the change.
- A clock that jumps ahead gets no warning, and loads expire, deadlines pass and rests end early. A change that's saved then keeps its date, so once the clock is put right, that pour has `clock_behind` until the date comes. If it was ahead by more than a load's life, every truck arrives expired.

### Retries and sizes
- A retry of a load's request is refused once its caller has lost that job. A retry of any other write still gets its first reply, which has at most the pour's id and name. A reply of over about 1 MB isn't kept, so its retry gets 409 `already_done`.
- A pour has up to 50 zones, 50 layers and 2,000 loads. Its record is full once it has 10,000 placements, discards, corrections, decisions and revisions in all. It then takes no new assignment, discard or correction, and no decision or revision after its first 1,000 of those.
- A request's body has up to 64 KiB, a name 80 bytes and a note 500. A time limit is at most a week, and a thickness or an hour's rise 100,000 mm. Any volume that's sent is at most 100,000,000 liters, so a patch with more than that in it can't be revised.
