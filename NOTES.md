# Notes

## Open questions
- May the node forget fewer old sightings in each report? It drops up to 50,000 at once, and with long names that alone can need over 64 MiB. The report then fails, nothing is forgotten, and every later one fails the same way (README.md, Limits). Dropping fewer would change when a full node has room again, so it's left as built.

## Rules that must always hold
1. Hearing the same sightings again, by any route, never makes the node more certain. The node's own map, sent back unchanged with its history or without, also never moves a ball or keeps one on the map. No repeat saves a ball from being cleared or brings one back, and nor does news that matches a cleared track.
2. Two balls of one report, or of one robot's frame, are never taken for one, even a cleared one. That holds whether a frame's estimates arrive together or apart.
3. One ball that's listed twice in a report counts once, and isn't two balls. If it's listed both as a copy of its track and as news, the order decides: a copy that comes first keeps the news out, and the news may start a spare track.
4. Nothing goes into a track on the map while its report also has a copy of that track, within its gate. Of tracks that are shown alike, a copy stands for one. If the report also lists that ball as news, the order decides: a copy that follows the news keeps nothing out.
5. An estimate too far from every known object starts a new track and moves none of the others, unless it's a repeat. A cleared track that it may match counts as known.
6. An estimate that could match none of the tracks that its report's other estimates could match changes none of their matches.
7. Independent estimates are combined fully. If their histories overlap or are unknown, they're combined cautiously.
8. A ball that nobody sees only gets less certain.
9. A ball is cleared only when `--misses` different frames, all later than its newest sighting, had it in view. Hearing a view again, by any route, never counts twice.
10. Each reply is rounded once, from the node's full numbers, so rounding never builds up. A position is shown within half a unit, in its last place, of the node's own. Neither `xx` nor `yy` is ever shown as smaller than the node's own.

## Other rules

### Matching
- Apart from the next rule, history only comes before likelihood if the estimate names every sighting that the track lists, and one of its sightings first went there. Once other sightings have gone in, the position decides. A repeat still comes first for a track that its sightings first went to, and, unless it's a copy, for any likelier one.
- An estimate with exactly an earlier one's numbers prefers the track that had them, if either has an incomplete history. If rounding shows several tracks alike, a copy prefers those of them that its sightings first went to.
- A rounded copy may match its track even outside the gate, while their positions are within a unit of the last place.
- A frame bars every track that another of its balls went into. News is barred by its older sightings too, except from a track that one of its real sightings first went to. No frame bars an estimate whose names were all heard, or a copy from its own track. A frame older than `--forget-after` keeps nothing apart.
- A repeat whose ball is listed again in its report gives way to news of that ball, to a copy, and then to an earlier repeat. It gets only a track that it's a copy of, or that no other estimate wants.
- An estimate that has expired matches no track. So it keeps nothing out of one, even if it's a copy, and it doesn't make a later listing a repeat.
- The unnamed sightings in a `gone` estimate count as having gone to the cleared track too. So the same numbers prefer that track when they come with their names, and make no other surer.

### Tracks
- Two tracks are never joined. If one ball gets two, the spare leaves only when it's cleared, or nothing has gone into it for `--forget-after`.
- A track has no velocity. A ball that's kicked beyond the gate starts a new track, and the old one fades until it's cleared or expires.
- An id is never used again until the node restarts.
- Drift since both sides saw a ball is an error that they share, so a full combination doesn't average it away.
- Covariance intersection picks the weight that leaves the smallest ellipse. If one side is surer in every direction it wins outright, and equal sides meet halfway.

### Sizes and refusals
- A coordinate is within 10,000 m of the origin. A variance is at least 1e-8 m² in every direction, and fusion never goes below that. `xx` and `yy` are at most 10,000 m². A track or an estimate that leaves these ranges by moving, aging or floating-point error expires.
- A line is at most 2 MiB. A report has at most 500 estimates, and the map at most 500 tracks. A robot's name is 1 to 64 bytes with no control characters, and an index fits in 32 bits, unsigned.
- An unknown field is a `bad_request`, and so is a `view` that's `null`. An outline may cross itself, repeat a corner or have no area.
- If a report's view and one of its estimates are both from the future, the message names the view.
- The node remembers up to a million sightings at once. Each counted view takes one more place. So does each estimate, even a later listing of some news, unless it has exactly the numbers of a track in a reply. Those older than `--forget-after` are dropped, and any sighting that old counts as heard.
- A report's estimates need their room before its view clears any track. A counted view that has no room gets its report refused as `too_many_sightings`.
