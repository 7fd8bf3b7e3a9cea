# Notes

## Open questions about the spec
The spec is a brief. Where it could be read two ways, the service takes the one that's safer for the pier.

- **Is "an unfinished layer" the whole layer, or the patch underneath?** The whole layer: no zone starts a layer until every zone has finished the one below. So a stepped (advancing face) pour isn't possible, and one held zone ends up holding the pour.
- **When does a patch's time limit start and end?** It starts when the first concrete that went into it was assigned, which is the earliest that it can have been poured. It ends when the patch above is full, not just begun. A zone's top patch has to be filled within its own limit.
- **What is the "rise" measured over?** Each zone, layer by layer. After a patch is reported full, the zone rests for as long as the next layer's thickness takes at the permitted rate. Nobody can waive that.
- **What if the foreman reports after an assignment has run out?** If only the load has expired or been rejected since, the report is taken and marked late, since the concrete is in the pier either way. If a patch in that zone has passed its limit, the report waits for the engineer's decision, and is marked late too.
- **What if the crew pours somewhere else, or a patch takes more than was planned?** That can't be reported. Planned volumes are taken as exact, and a plan can't be edited.

## Rules that must always hold
1. Concrete that is untested, rejected or expired is never assigned.
2. No layer is started over an unfinished one, and no patch gets more than its volume.
3. Every delivered liter is placed, waiting or discarded, and the liters that left the trucks are the liters in the pier.
4. Nothing goes on top of a patch that has passed its time limit until the engineer has decided.
5. The concrete never rises faster than the engineer permitted.
6. The record never loses a placement or a missed deadline.
7. Only a pour's crew can see it, and each of them can only do their own job.
