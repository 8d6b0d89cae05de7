# Notes

## Open questions
1. **Should a frame keep an estimate out of more than the track that another of its balls first went to?** That alone would let one track take in two balls of a frame, against rule 6. So the node also bars any later track that the other ball went into. And an estimate that brings news is barred by its older sightings too, except from a track that one of its sightings first went to (a name from the robot `?` doesn't count). There a friend has already mixed the balls, and barring it would start phantom ones.

## Rules that must always hold
1. Hearing the same sightings again, by any route, never makes the node more certain.
2. Two objects in one robot's report are never merged into one.
3. An estimate too far from every known object starts a new track and moves none of the others, unless it's a repeat.
4. Independent estimates are combined fully. If their histories overlap or are unknown, they're combined cautiously.
5. A ball that nobody sees only gets less certain.
6. Two balls that one robot saw in one frame never end up as one track, whether their estimates arrive together or apart.
7. The node's own map, sent back unchanged with its history or without, never makes the node more certain, moves a ball or keeps one on the map.

## Other rules
- Matching takes a whole report at once. Within the gate, an estimate prefers a track that its sightings went to before, and then the likeliest one. An exact copy with an incomplete history prefers the track that had its numbers.
- A frame doesn't keep a repeat from matching a track, since that changes nothing. A frame older than `--forget-after` keeps nothing apart.
- Two tracks are never joined. If one ball gets two, the spare leaves only when nothing has matched it for `--forget-after`.
- A track has no velocity. A ball that's kicked beyond the gate starts a new track, and the old one fades.
- Drift since both sides saw a ball is an error that they share, so a full combination doesn't average it away. The allowance is approximate, and a very late sighting may add nothing.
- Covariance intersection picks the weight that leaves the smallest ellipse. If one side is surer in every direction it wins outright, and equal sides meet halfway.
- An estimate that doesn't name its newest sighting is given one from the robot `?`, which shows in the map.
- An id is never used again until the node restarts.
- A coordinate is within 10,000 m of the origin. A variance is at least 1e-8 m² in every direction, and fusion never goes below that. `xx` and `yy` are at most 10,000 m². A track or an estimate that moves or ages out of these ranges expires.
- A line is at most 2 MiB. A report has at most 500 estimates, and the map at most 500 tracks. A robot's name is 1 to 64 bytes with no control characters, and an index fits in 32 bits, unsigned. An unknown field is refused.
- The node remembers up to a million sightings at once, and each estimate counts as one more, unless it has exactly the numbers of a track in one of its replies. Those older than `--forget-after` are dropped, and any sighting that old counts as heard.
