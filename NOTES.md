# Notes

## Open questions
1. **Should a frame keep an estimate out of more than the track that another of its balls first went to?** That alone would let one track take in two balls of a frame, against rule 6. So the node also bars any later track that the other ball went into. And an estimate that brings news is barred by its older sightings too, except from a track that one of its sightings first went to (a name from the robot `?` doesn't count). There a friend has already mixed the balls, and barring it would start phantom ones.
2. **Should a later report be able to split a track?** Ada's ball at x = 2 and Bo's at x = 3, each with variance 0.04, are within the default gate, so they're fused at 2.5 if they arrive apart. A friend who then lists them as two gets two repeats, and the map keeps one ball, which strains rule 2. Letting a repeat start a track would strain rule 1. A smaller `--gate` makes it rarer.
3. **Should a vague relay use up a sighting?** If a friend passes it on first, with variance 9,000, Ada's own sharp estimate is a repeat. With 10,000 the relay has expired, and that frame's ball never shows. Rule 1 asks for this. The alternative is to take the surer copy.
4. **Is the allowance for shared drift good enough?** It errs both ways, at the default `--drift`. Two independent estimates with variance 0.04, whose histories both go back 4 s, are `fused` to 0.04 and not 0.02, since all of that could be shared. And two crossing ellipses of 20 by 5 cm, which robots have aged by a second, can leave a variance 20% too small in one direction, or nearly 50% if they're very thin. Allowing for more would nearly cure that, but a fused track could then get less sure in some direction.
5. **May the node assume that robots age estimates at its own `--drift`?** It doesn't, so drift that a robot has added widens the gate. Two balls seen 3 m apart, to within 10 cm, are fused if a friend ages one by 30 s first. Taking that drift out would start phantom tracks for a robot that adds less.

## Rules that must always hold
1. Hearing the same sightings again, by any route, never makes the node more certain.
2. Two objects in one robot's report are never merged into one.
3. An estimate too far from every known object starts a new track and moves none of the others, unless it's a repeat.
4. Independent estimates are combined fully. If their histories overlap or are unknown, they're combined cautiously.
5. A ball that nobody sees only gets less certain.
6. Two balls that one robot saw in one frame never end up as one track, whether their estimates arrive together or apart.
7. The node's own map, sent back unchanged with its history or without, never makes the node more certain, moves a ball or keeps one on the map.

## Other rules
- Matching takes a whole report at once. Within the gate, an estimate prefers a track that its sightings went to before, and then the likeliest one. An exact copy prefers the track that had its numbers, if it or the original has an incomplete history.
- A frame doesn't keep a repeat from matching a track, since that changes nothing. A frame older than `--forget-after` keeps nothing apart.
- Two tracks are never joined. If one ball gets two, the spare leaves only when nothing has matched it for `--forget-after`.
- A track has no velocity. A ball that's kicked beyond the gate starts a new track, and the old one fades.
- Drift since both sides saw a ball is an error that they share, so a full combination doesn't average it away. The allowance is approximate, and a very late sighting may add nothing.
- Covariance intersection picks the weight that leaves the smallest ellipse. If one side is surer in every direction it wins outright, and equal sides meet halfway.
- An estimate that doesn't name its newest sighting is given one from the robot `?`, which shows in the map.
- An id is never used again until the node restarts.
- A coordinate is within 10,000 m of the origin. A variance is at least 1e-8 m² in every direction, and fusion never goes below that. `xx` and `yy` are at most 10,000 m². A track or an estimate that moves, ages or is rounded out of these ranges expires.
- A line is at most 2 MiB. A report has at most 500 estimates, and the map at most 500 tracks. A robot's name is 1 to 64 bytes with no control characters, and an index fits in 32 bits, unsigned. An unknown field is refused.
- The node remembers up to a million sightings at once, and each estimate counts as one more, unless it has exactly the numbers of a track in one of its replies. Those older than `--forget-after` are dropped, and any sighting that old counts as heard.
