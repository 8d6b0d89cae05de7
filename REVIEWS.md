# Reviews

## 2027-01-08, at 1173564

I found two bugs, both in matching. These all went well on the built node:
- 60,000 rounded tracks, many on a half or one float beside it, against Python's Decimal. Both kinds of fusion, and the outlines of views, against formulas of my own.
- 230,000 random reports of news, echoes and views, with random options. None panicked, and no report of echoes alone changed a ball.
- Odd options, names and lines, 40 robots relaying the same sightings and views at once, stalled callers, and a map sent back after a restart.
- Reports of 500 balls and 40,000 sightings among 1,000 tracks, which took up to 0.5 s. After a million sightings expired at once, the next replies took up to 0.8 s each.

Below, T is 10 s before the node's time at the start. "ada@100" is Ada's sighting at T + 100, and an estimate is stamped with its newest sighting's time. Every ball has y = 2, `xx` = `yy` and `xy` = 0.

### Bugs

**1. Two balls in one report are merged, if one is a copy of a track that shares a sighting with another track.** Tracks share one whenever a robot follows a ball through a kick, and keeps its history. With the default options, send three reports, with variance 0.01 for each new estimate:
1. ada@0 at x = 2. It starts track 1.
2. An estimate at x = 3, whose sightings are ada@0 and bo@100. It starts track 2.
3. Track 2's estimate from that reply, unchanged, and a second ball at x = 4, which Cy saw at that reply's time.

The right answer is a `repeat` of track 2 and a new track at 4, since SPEC.md says that two objects in one report are never merged. The node does answer so if the copy's history is dropped.

With the history, it calls the copy a `repeat` of track 1, and Cy's ball is `fused` into track 2, which moves from 3 to 3.92. The ball at 3 is off the map.

**2. A repeat of a far ball changes how the report's other balls are matched.** With `--drift 0`:
1. One frame, ada@0, has balls at x = 2 and 2.27 with variance 0.0025, and at 12 with variance 0.5. They start tracks 1 to 3.
2. Four of Cy's views, from T + 10 to T + 13, have the corners (0, 0), (4, 0), (4, 4), (0, 4).
3. One frame, bo@100, has balls at x = 2 and 1.73 with variance 0.0025, and a view with those corners. The report also has track 3's estimate from the last reply, unchanged, with its history or without.

The right answer is the one that the node gives without that copy: Bo's first ball is `fused` into track 1, where it lies exactly, his second starts a track, and track 2 is cleared. The copy is 10 m from those balls, and outside all their gates. By rules 7 and 9 of NOTES.md, it can't move a ball, make one surer or save one from being cleared.

With the copy, Bo's balls are `fused` into tracks 2 and 1. The map has them at 2.135 and 1.865 with variance 0.00125, where nobody saw a ball, and track 2 loses its misses. The pairs also change if Bo sees the far ball afresh, or, with the default options, if the far track is a sharp one that has gone unseen for 40 s.

### For the owner to decide

I saw each of these. They look deliberate, or follow from a rule, but could hurt a user.

- **One sighting that's listed twice in a report counts twice.** With `--drift 0` and tracks at x = 2 and 3, a report has bo@100 at 2 twice, all with variance 0.04. Both are `fused`, and the second track moves to 2.5 with variance 0.02. Sent apart, the second is a `repeat`. Here SPEC.md's rule on two objects wins over its rule on repeats, and NOTES.md doesn't say so.
- **With `--decimals`, a ball can be cleared by the frames that see it.** With `--decimals 1`, a track at (2.03, 1.98) with variance 0.0025 is shown at (2, 2) with 0.01. A robot that sends no histories sees it at (2, 2) with 0.01, and stamps each frame with its last reply's time. Each estimate is a `repeat`, and the fifth frame's view clears the ball. Without the option it gets no miss.
- **An older rounded copy may not keep a second ball out.** With `--decimals 1 --drift 0`, ada@0 at (2.04, 1.96) and then bo@0 at (2.34, 2.145) both have `xx` 2.33, `xy` 1.44 and `yy` 0.89. A report has the first reply's track, and cy@0 at (2.8, 2.43) with variance 0.04. Cy's ball is `fused` into that track. Without the option it starts its own. This takes a very thin ellipse.
- **A copy of a cleared track doesn't keep a second ball out, if it has no history.** With `--misses 1 --drift 0`, ada@0 at x = 2 is cleared by a view at T + 200. A report has an earlier reply's copy of it, and cy@100 at 2.5, with variance 0.04 like Ada's. Cy's ball is `gone`. If the copy has its history, Cy's ball starts a track.
- **A sighting that's one frame late can add nothing.** NOTES.md says so only of a "very late" one. At the default drift, Ada sees a ball every 33 ms with variance 0.0004. Bo's sighting, just as sharp, 5 cm away and 33 ms older than her last, is `fused`, and changes neither the position nor the variance.
- **A full map refuses the view that would empty it,** if that frame also has one new ball.
- **Two estimates with no history can get the same made-up name,** about once in four billion pairs. After (7.09, 1.3), an estimate at (1.79, 1.51) with the same time and variance is a `repeat`, and never shows.

These limits in README.md are as it says, and each can lose a ball or show a false one:
- A restamped copy with no history brings back a cleared ball. A late report starts a track on ground that five views have since shown empty.
- A named sighting that may already be in a track unnamed can make it surer: `yy` went from 0.09 to 0.018.
- Two balls stay one once the node or a friend has mixed them, and a vague first copy shuts out the sharp original.
- Balls 3 m apart are fused if a friend has aged one by 30 s.
- Of two independent estimates with 4 s histories, one can win outright: x = 2 with variance 0.04 and 2.4 with 0.039 are `fused` at 2.4.
- A rounded, slanted ellipse is shown too short, and a report that needs over 64 MiB gets no reply.
