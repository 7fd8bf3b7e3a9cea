# Notes

## Open questions about the spec
The spec is a brief. Where it could be read two ways, the service takes the one that's safer for the pier.

- **Is "an unfinished layer" the whole layer, or the patch underneath?** The whole layer: no zone starts a layer until every zone has finished the one below. So a stepped (advancing face) pour isn't possible, and one held zone ends up holding the pour.
- **When does a patch's time limit start and end?** It starts when the first concrete that went into it was assigned, which is the earliest that it can have been poured. It ends when the patch above is full, not just begun. A zone's top patch has to be filled within its own limit.
- **What is the "rise" measured over?** Each zone, layer by layer. After a patch is reported full, the zone rests for as long as the next layer's thickness takes at the permitted rate. Nobody can waive that. Nothing paces the concrete within a patch, and the first layer has no rest before it, so a 3,000 mm first layer can go in at once whatever the permitted rise. The other way is to assign a patch a slice at a time.
- **What if the foreman reports after an assignment has run out?** If only the load has expired or been rejected since, the report is taken and marked late, since the concrete is in the pier either way. If a patch in that zone has passed its limit, the report waits for the engineer's decision, and is marked late too.
- **What if the crew pours somewhere else, or a patch takes more than was planned?** That can't be reported. Planned volumes are taken as exact, and a plan can't be edited.
- **Should a truck ever be held back while a zone can take it?** It never is. So a patch is begun even when another zone's rest makes its miss certain, which gives `blocked_by_rise`, and the last truck can go to a less urgent zone while the most urgent one rests. Waiting could avoid those misses, but could let the load expire or the layer below set.
- **What if a load is rejected after it has been placed?** The record has the rejection and where the load went, but there's no warning, and the next layer is assigned over it. The other way is to hold those zones for the engineer.
- **What if the server's clock is wrong?** It's believed, but a pour's time never goes back before its last change. If the clock is set back, a miss or an expiry since that change is undone, so a load that was refused as expired can then be assigned. If a change is saved while the clock is ahead, the pour's time stands still until the clock gets there again. Until then no rest ends and no deadline passes, and if it was ahead by more than a load's life, every truck arrives expired. The other way is to refuse assignments while the clock is behind the pour, and to let the engineer correct its time.
- **Who may have an account, and be put on a crew?** Anyone who can reach the service. Their 1,000 pours can take 250 MB of memory before any truck comes, so enough accounts would fill the server, which then refuses everyone's writes. They can also put any member on those crews, which fills that member's list of pours, and a member can't leave. The other way is to admit people by invitation.

## Rules that must always hold
1. Concrete that is untested, rejected or expired is never assigned.
2. No layer is started over an unfinished one, and no patch gets more than its volume.
3. Every delivered liter is placed, waiting or discarded, and the liters that left the trucks are the liters in the pier.
4. Nothing goes on top of a patch that has passed its time limit until the engineer has decided.
5. No zone starts a layer sooner than the permitted rise allows, counted from when the patch below was full.
6. The record never loses a load, a verdict, a placement, a discard, a decision or a missed deadline.
7. Only a pour's crew can see it, and each of them can only do their own job.
8. A stop is for good: nothing is assigned after it.
9. The foreman is never given longer than an assignment lasts, and concrete that's reported after it has lapsed is marked late.

## Other rules
- A person has one role in a pour, so an engineer can't also test or place. A pour may have several engineers, and one can change anyone's role but their own. Accounts and pours are never deleted.
- A repeat of a load's request is refused once its caller has lost that job. A repeat of any other write still gets its first reply, which has at most the pour's id and name.
- A zone takes one truck at a time, and a truck has one assignment at a time. Both stay reserved until the foreman reports, even after the assignment lapses. For two pumps, plan two zones.
- If zones tie for the earliest deadline, or none has one, the first in the plan is chosen.
- An assignment lapses at the first of: its load's expiry or rejection, a deadline in its zone, its own patch's time limit, and a stop. It can't be changed, so report 0 liters to give it back.
- A load has expired at exactly its `expires_at`. A patch is still in time at exactly its deadline.
- An approved load can still be rejected, and a rejection is final. What's left of a rejected or expired load counts as discarded, as soon as it has no open assignment.
- A ticket can be delivered once in a pour, whatever its letter case, and can't be batched in the future or before the year 0. An entry can't be corrected, so discard liters that were entered by mistake, with a note.
- A partly filled patch that passes its limit needs a decision too, even for the rest of its own concrete. A top patch that one assignment fills has no joint, so it can be late but can't miss a deadline.
- Only an overdue patch can be decided. If its new deadline passes, that's another miss, and needs another decision. Concrete that's added to the patch afterward gets no more than the plan's limit.
- After a stop, or once the pour is complete, trucks are still recorded. A stopped pour's uncovered patches go on to miss their deadlines, and it has no forecast.
- The forecast counts an open assignment toward its own patch alone, even if its load has been rejected or has expired. Other concrete on site, tested or not, counts toward the patches that can be started before it expires. Placing is taken to need no time, and what's still to come is taken to last until it's needed.
- The forecast's rate is the liters that came in the last hour, leaving out what the foreman discarded, and loads that were rejected or arrived expired. In the first hour it's measured from the first truck, over at least 30 minutes.
- `blocked_by_rise` is given when the zone's own rest, or that of a zone which has to finish the layer below first, ends after the deadline.
- A plan is refused if a zone's rest before a layer would use up the time limit of the layer below.
- Apart from `batched_at`, times are the server's. A pour's time never goes back before its last change, even if the clock does.
- Sizes: 50 zones, 50 layers, 2,000 loads and 100 people in a pour, and 1,000 pours planned by one member. Once a pour has 10,000 placements, discards and decisions in all, it takes no new assignment or discard, and no decision after its first 1,000. A request's body has up to 64 KiB, names 80 bytes, notes 500, time limits a week, volumes 100,000,000 liters, and a thickness or an hour's rise 100,000 mm.
