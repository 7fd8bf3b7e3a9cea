# Notes

## Rules that must always hold
1. Concrete that is untested, rejected or expired is never assigned, even after a correction.
2. No layer is started over an unfinished one, and no patch is assigned more than it still needs.
3. Every delivered liter is placed, waiting or discarded, and the liters that left the trucks are the liters in the pier.
4. Nothing goes on top of a patch that has passed its time limit until the engineer has decided.
5. Nothing is assigned to a zone with rejected concrete that the engineer hasn't accepted, or with a volume in doubt.
6. Nothing is assigned after a stop, which is for good, or while the clock is more than a minute behind the pour's last change.
7. No zone starts a layer sooner than the permitted rise allows, counted from when the patch below was full. Over any stretch of time, no zone rises by more than is permitted for that time and one hour more, unless its pour was planned before thick layers were refused.
8. A patch is only full when what's in it is within tolerance of its approved volume. No measure or revision then changes what's in it, or reopens it.
9. The foreman is never given longer than an assignment lasts, and concrete that's reported after it has lapsed is marked late.
10. The record never loses a load, a verdict, a placement, a measure, a discard, a correction, a decision, a revision, an acceptance or a missed deadline. It always shows the liters that were first entered for a load, and who made each correction, when and why.
11. In a pour that isn't stopped, the status warns of every patch's deadline throughout its last 20 minutes.
12. The forecast never counts on a rejected or expired load's unplaced concrete.
13. Only a pour's crew can see it, and each of them can only do their own job. An engineer can give a role to any other member while the crew has room, and can dismiss anyone else on it.

## Other rules
- Layers are whole: no zone starts a layer until every zone has finished the one below. So a stepped (advancing face) pour isn't possible, and one held zone ends up holding the pour.
- A patch's time limit starts when the first concrete that went into it was assigned, which is the earliest that it can have been poured. It ends when the patch above is full, not just begun. A zone's top patch has to be filled within its own limit.
- After a report or a revision makes a patch full, its zone rests for as long as the next layer's planned thickness takes at the permitted rise. Nobody can waive that. Nothing paces the concrete within a patch.
- A report that comes after its assignment has lapsed is taken and marked late, since the concrete is in the pier either way. It only waits if a patch in that zone has passed its limit, and then until the engineer's decision.
- The crew pours only where it's sent, so concrete that went anywhere else can't be reported.
- A report with `liters_to_fill` may give anything from 0 to all that's left in the truck, and waits for the decision on an overdue patch even with 0 liters. One without it can't exceed its assignment, and fills the patch if it meets the remaining need. A report of 0 liters is never late, and starts no time limit.
- A patch needs what its latest measure or revision left it needing, less what has gone in since. The status and the forecast go by that even while its volume is in doubt.
- A volume in doubt holds its zone until the engineer revises that patch, even in a stopped pour. Other zones go on, deadlines keep running, and the refusal is `needs_decision`. No decision or acceptance ends a doubt, and a revision neither decides an overdue patch nor accepts a load.
- Any patch that isn't full can be revised, begun or not, even in a stopped pour. A revision is refused with the first of `no_such_patch`, `already_full`, `report_awaited`, `less_than_placed`, `needs_decision` and `record_full` that applies. One to just what's in the patch makes it full as of then. One to 0 liters gets 400, as in a plan, so a patch that's measured at 0 has to be given some concrete, or the pour stopped.
- A truck is never held back while a zone can take it. So a patch is begun even when another zone's rest makes its miss certain, which gives `blocked_by_rise`, and the last truck can go to a less urgent zone while the most urgent one rests.
- Anyone on the site's own network can make an account, and put any member on the crew of a pour that they plan. A member can't leave a crew. A name may look like an email address, but nobody checks that it's theirs.
- A person has one role in a pour, so an engineer can't also test or place. A pour may have several engineers, and one can change anyone's role but their own. Accounts and pours are never deleted.
- A repeat of a load's request is refused once its caller has lost that job. A repeat of any other write still gets its first reply, which has at most the pour's id and name. A reply of over about 1 MB, which takes a load with well over a thousand entries, isn't kept, so its repeat gets 409 `already_done`.
- A zone takes one truck at a time, and a truck has one assignment at a time. Both stay reserved until the foreman reports, even after the assignment lapses. For two pumps, plan two zones.
- If zones tie for the earliest deadline, or none has one, the first in the plan is chosen.
- An assignment lapses at the first of: its load's expiry or rejection, the rejection of a load that's in its zone, a deadline in its zone, its own patch's time limit, and a stop. No acceptance brings it back. It can't be changed, so report 0 liters to give it back.
- A load has expired at exactly its `expires_at`. A patch is still in time at exactly its deadline.
- An approved load can still be rejected, and a rejection is final. What's left of a rejected or expired load counts as discarded, as soon as it has no open assignment.
- A rejected load holds each zone that got any of it, in whichever layer, and whether it was rejected before or after the report. Each such load needs its own acceptance. A finished zone stays `done`, and an unfinished one is `held` even in a stopped pour. Deadlines keep running, and the forecast takes no account of the hold.
- An acceptance is refused with the first of `not_rejected`, `report_awaited`, `nothing_placed` and `already_accepted` that applies. It's taken even in a stopped or complete pour, or a full record. It doesn't decide an overdue patch, and a decision doesn't accept a load. An engineer who won't accept a load stops the pour.
- An assignment that an earlier release gave over rejected concrete counts as having lapsed at that rejection, so its `place_by` is before it was given.
- A ticket can be delivered once in a pour, whatever its letter case, and can't be batched in a later millisecond than the pour's present time, or before the year 0. Only its liters can be corrected.
- A load's delivered liters are those of its latest correction, in the load, the totals, new assignments and the forecast. What's waiting changes by the difference, or what's discarded if the rest of the load counts as that. Its number, ticket, verdicts, expiry and open assignment stay as they were.
- A load can't be corrected to less than was placed and discarded from it (`less_than_used`), nor to less than that and its open assignment (`report_awaited`).
- A load can be corrected more than once, after it's been used, rejected or has expired, and in a stopped or complete pour. A correction is refused with the first of `no_such_load`, `record_full`, `no_change`, `less_than_used` and `report_awaited` that applies.
- A partly filled patch that passes its limit needs a decision too, even for the rest of its own concrete. A top patch that one assignment fills has no joint, so it can be late but can't miss a deadline.
- Only an overdue patch can be decided. If its new deadline passes, that's another miss, and needs another decision. Concrete that's added to the patch afterward gets no more than the plan's limit.
- After a stop, or once the pour is complete, trucks are still recorded. A stopped pour's uncovered patches go on to miss their deadlines, and it has no forecast.
- The forecast counts an open assignment toward its own patch alone, and for nothing once its load has been rejected or has expired. Other concrete on site, tested or not, counts toward the patches that can be started before it expires. Placing is taken to need no time, and what's still to come is taken to last until it's needed.
- A begun patch that isn't full, with a layer above it in its zone, has to be full one rest before its deadline. Up to and at that time, it gets `deliveries_behind` if it won't be. Its `liters_needed` is then its own need, and what other patches must have sooner, to meet a deadline or to start such a rest. In a tie, the zone that's first in the plan is sooner. A patch that can no longer start its rest in time isn't counted toward another's rest. A patch gets one such warning at most. If it's short by its deadline, that's the one shown, and its liters count only deadlines, not rests.
- The forecast's rate is the liters that came in the last hour, leaving out what the foreman discarded, and loads that were rejected or arrived expired. A load that expires on site stays in the rate for its hour. Corrected liters count as having come when their truck did. In the first hour it's measured from the first truck, over at least 30 minutes. That flatters steady trucks, so `deliveries_behind` can drop out for a few minutes after one comes.
- `blocked_by_rise` is given when the zone's own rest, or that of a zone which has to finish the layer below first, ends after the deadline.
- A plan is refused if a zone's rest before a layer would use up the time limit of the layer below. A new plan is also refused if any layer is thicker than one hour's permitted rise.
- Apart from `batched_at`, times are the server's. A pour's time never goes back before its last change, even if the clock does, and every write but an assignment is then taken and dated at that change. A change to the crew doesn't count as one. `clock_behind` is only the refusal if the assignment would otherwise be given.
- A clock that's set back is only noticed while it's more than a minute behind a pour's last change. Expiries and undecided misses since that change are undone, and while it's behind, no load expires, no rest ends and nothing runs out.
- A clock that jumps ahead gets no warning, and loads expire, deadlines pass and rests end early. A change that's saved then keeps its date, so once the clock is put right, that pour has `clock_behind` until the date comes. If it was ahead by more than a load's life, every truck arrives expired.
- Sizes: 50 zones, 50 layers, 2,000 loads and 100 people in a pour, and 1,000 pours planned by one member. Once a pour has 10,000 placements, discards, corrections and decisions in all, it takes no new assignment, discard or correction, and no decision after its first 1,000. A revision counts as a decision. A request's body has up to 64 KiB, names 80 bytes, notes 500, time limits a week, volumes (a correction's, a revision's and `liters_to_fill` too) 100,000,000 liters, and a thickness or an hour's rise 100,000 mm. So a patch with more than that volume in it can't be revised.
