# Notes

## Rules that must always hold
1. Hearing the same sightings again, by any route, never makes the node more certain.
2. Two objects in one robot's report are never merged into one. One ball that's listed twice isn't two objects.
3. An estimate too far from every known object starts a new track and moves none of the others, unless it's a repeat. A cleared track that it may match counts as known.
4. Independent estimates are combined fully. If their histories overlap or are unknown, they're combined cautiously.
5. A ball that nobody sees only gets less certain.
6. Two balls that one robot saw in one frame never end up as one track, whether their estimates arrive together or apart.
7. The node's own map, sent back unchanged with its history or without, never makes the node more certain, moves a ball or keeps one on the map.
8. A ball is cleared only when `--misses` different frames, all later than its newest sighting, had it in view. Hearing a view again, by any route, never counts twice.
9. Repeats, the node's own map included, never save a ball from being cleared or bring one back. Nor does news that matches a cleared track.
10. Two balls of one report or frame are never taken for one, even a cleared one.
11. Rounding never builds up. Each reply is rounded once, from the node's full numbers.
12. A position that's shown is within half a unit, in its last place, of the node's own. Neither `xx` nor `yy` is ever shown as smaller than the node's own.
13. Nothing goes into a track on the map while its report also repeats that track's numbers from a reply, within its gate. Of tracks that are shown alike, a copy stands for one. If the report also lists that ball as news, the order decides: a copy that follows the news keeps nothing out.
14. An estimate that could match none of the tracks that its report's other estimates could match changes none of their matches.
15. One ball listed twice in a report counts once. If it's listed both as a copy of its track and as news, the order decides: a copy that comes first keeps the news out, and the news may start a spare track.

## Other rules
- An estimate with exactly an earlier one's numbers prefers the track that had them, if either has an incomplete history.
- A copy that has expired matches no track, so it keeps nothing out of one.
- With `--decimals`, a copy of the map is one with the rounded numbers that a reply showed. The full numbers behind them were never sent, so they don't count as a reply's.
- A repeat that's a rounded copy of a track may match it even outside the gate, while their positions are within a unit of the last place. So another ball in its report still stays out.
- If rounding shows several tracks alike, a copy prefers those of them that its sightings first went to.
- A frame bars every track that another of its balls went into. News is barred by its older sightings too, except from a track that one of its sightings first went to, leaving aside those from `?`.
- A repeat whose ball is listed again in its report gives way to news of that ball, to a copy of the map, and then to an earlier repeat. It gets only a track that had its numbers in a reply, or that no other estimate wants.
- A listing that has expired doesn't make a later one a repeat. One that follows news of its ball still takes room for its numbers, so that the node knows them if they come again.
- A repeat never splits a track.
- The first copy of a sighting counts, however vague.
- The node doesn't assume how robots age their estimates, so drift that a robot has added widens the gate.
- A frame doesn't keep a repeat from matching a track, since that changes nothing. A frame older than `--forget-after` keeps nothing apart.
- Two tracks are never joined. If one ball gets two, the spare leaves only when it's cleared, or nothing has gone into it for `--forget-after`.
- A track has no velocity. A ball that's kicked beyond the gate starts a new track, and the old one fades until it's cleared or expires.
- Drift since both sides saw a ball is an error that they share, so a full combination doesn't average it away. The allowance is approximate, and a very late sighting may add nothing.
- Covariance intersection picks the weight that leaves the smallest ellipse. If one side is surer in every direction it wins outright, and equal sides meet halfway.
- An estimate that doesn't name its newest sighting is given one from the robot `?`, which shows in the map.
- A report's estimates need their room on the map before its view clears any. A counted view that has no room gets its report refused as `too_many_sightings`.
- A `view` that's `null` is a `bad_request`. An outline may cross itself, repeat a corner or have no area.
- The unnamed sightings in a `gone` estimate count as having gone to the cleared track too. So the same numbers prefer that track when they come with their names, and make no other surer.
- An id is never used again until the node restarts.
- A coordinate is within 10,000 m of the origin. A variance is at least 1e-8 m² in every direction, and fusion never goes below that. `xx` and `yy` are at most 10,000 m². A track or an estimate that leaves these ranges by moving, aging or floating-point error expires. `--decimals` takes none out of them.
- A line is at most 2 MiB. A report has at most 500 estimates, and the map at most 500 tracks. A robot's name is 1 to 64 bytes with no control characters, and an index fits in 32 bits, unsigned. An unknown field is refused.
- The node remembers up to a million sightings at once, and each estimate counts as one more, unless it has exactly the numbers of a track in one of its replies. So does each counted view. Those older than `--forget-after` are dropped, and any sighting that old counts as heard.
