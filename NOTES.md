# Notes

## Open questions
1. **What if an estimate is far from every track, and holds only sightings that were heard before?** The spec's first rule says that it adds no certainty, and its third says that it starts a track. Here the first wins, and the estimate is ignored. Otherwise a late echo of a rolling ball would leave a phantom ball behind it. In the same way, repeats alone never split a track in two.
2. **How far does "by any route" reach when a friend drops the record of sightings?** The node still knows an exact copy of an estimate that it was sent. Anything else can't be told from news, so it gets covariance intersection, as the spec asks. That can tighten a track, but it averages the two sources' information and never adds it, so nothing is counted twice.
3. **Should a ball ever leave the map?** The spec doesn't say, but balls get picked up. Here it leaves a minute after its newest sighting, and an estimate that old is ignored.

## Rules that must always hold
1. Hearing the same sightings again, by any route, never makes the node more certain.
2. Two objects in one robot's report are never merged into one.
3. An estimate too far from every known object starts a new track and moves none of the others.
4. Independent estimates are combined fully. If their histories overlap or are unknown, they're combined cautiously.
5. A ball that nobody sees only gets less certain.
