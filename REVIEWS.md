# Reviews

## 2027-01-08, at 1173564

I found two bugs, both in matching. These all went well on the built node:
- 60,000 rounded tracks, many on a half or one float beside it, against Python's Decimal. Both kinds of fusion, and the outlines of views, against formulas of my own.
- 230,000 random reports of news, echoes and views, with random options. None panicked, and no report of echoes alone changed a ball.
- Odd options, names and lines, 40 robots relaying the same sightings and views at once, stalled callers, and a map sent back after a restart.
- Reports of 500 balls and 40,000 sightings among 1,000 tracks, which took up to 0.5 s. After a million sightings expired at once, the next replies took up to 0.8 s each.

Below, T is 10 s before the node's time at the start. "ada@100" is Ada's sighting at T + 100, and an estimate is stamped with its newest sighting's time. Every ball has y = 2, `xx` = `yy` and `xy` = 0.

### Bugs

**1. Two balls in one report are merged, if one is a copy of a track that shares a sighting with another track.** Tracks share one whenever a robot follows a ball through a kick, and keeps its history. With the default options, send three reports, with variance 0.01 for each new estimate:
1. ada@0 at x = 2. It starts track 1.
2. An estimate at x = 3, whose sightings are ada@0 and bo@100. It starts track 2.
3. Track 2's estimate from that reply, unchanged, and a second ball at x = 4, which Cy saw at that reply's time.

The right answer is a `repeat` of track 2 and a new track at 4, since SPEC.md says that two objects in one report are never merged. The node does answer so if the copy's history is dropped.

With the history, it calls the copy a `repeat` of track 1, and Cy's ball is `fused` into track 2, which moves from 3 to 3.92. The ball at 3 is off the map.

**2. A repeat of a far ball changes how the report's other balls are matched.** With `--drift 0`:
1. One frame, ada@0, has balls at x = 2 and 2.27 with variance 0.0025, and at 12 with variance 0.5. They start tracks 1 to 3.
2. Four of Cy's views, from T + 10 to T + 13, have the corners (0, 0), (4, 0), (4, 4), (0, 4).
3. One frame, bo@100, has balls at x = 2 and 1.73 with variance 0.0025, and a view with those corners. The report also has track 3's estimate from the last reply, unchanged, with its history or without.

The right answer is the one that the node gives without that copy: Bo's first ball is `fused` into track 1, where it lies exactly, his second starts a track, and track 2 is cleared. The copy is 10 m from those balls, and outside all their gates. By rules 7 and 9 of NOTES.md, it can't move a ball, make one surer or save one from being cleared.

With the copy, Bo's balls are `fused` into tracks 2 and 1. The map has them at 2.135 and 1.865 with variance 0.00125, where nobody saw a ball, and track 2 loses its misses. The pairs also change if Bo sees the far ball afresh, or, with the default options, if the far track is a sharp one that has gone unseen for 40 s.

### For the owner to decide

I saw each of these. They look deliberate, or follow from a rule, but could hurt a user.

- **One sighting that's listed twice in a report counts twice.** With `--drift 0` and tracks at x = 2 and 3, a report has bo@100 at 2 twice, all with variance 0.04. Both are `fused`, and the second track moves to 2.5 with variance 0.02. Sent apart, the second is a `repeat`. Here SPEC.md's rule on two objects wins over its rule on repeats, and NOTES.md doesn't say so.
- **With `--decimals`, a ball can be cleared by the frames that see it.** With `--decimals 1`, a track at (2.03, 1.98) with variance 0.0025 is shown at (2, 2) with 0.01. A robot that sends no histories sees it at (2, 2) with 0.01, and stamps each frame with its last reply's time. Each estimate is a `repeat`, and the fifth frame's view clears the ball. Without the option it gets no miss.
- **An older rounded copy may not keep a second ball out.** With `--decimals 1 --drift 0`, ada@0 at (2.04, 1.96) and then bo@0 at (2.34, 2.145) both have `xx` 2.33, `xy` 1.44 and `yy` 0.89. A report has the first reply's track, and cy@0 at (2.8, 2.43) with variance 0.04. Cy's ball is `fused` into that track. Without the option it starts its own. This takes a very thin ellipse.
- **A copy of a cleared track doesn't keep a second ball out, if it has no history.** With `--misses 1 --drift 0`, ada@0 at x = 2 is cleared by a view at T + 200. A report has an earlier reply's copy of it, and cy@100 at 2.5, with variance 0.04 like Ada's. Cy's ball is `gone`. If the copy has its history, Cy's ball starts a track.
- **A sighting that's one frame late can add nothing.** NOTES.md says so only of a "very late" one. At the default drift, Ada sees a ball every 33 ms with variance 0.0004. Bo's sighting, just as sharp, 5 cm away and 33 ms older than her last, is `fused`, and changes neither the position nor the variance.
- **A full map refuses the view that would empty it,** if that frame also has one new ball.
- **Two estimates with no history can get the same made-up name,** about once in four billion pairs. After (7.09, 1.3), an estimate at (1.79, 1.51) with the same time and variance is a `repeat`, and never shows.

These limits in README.md are as it says, and each can lose a ball or show a false one:
- A restamped copy with no history brings back a cleared ball. A late report starts a track on ground that five views have since shown empty.
- A named sighting that may already be in a track unnamed can make it surer: `yy` went from 0.09 to 0.018.
- Two balls stay one once the node or a friend has mixed them, and a vague first copy shuts out the sharp original.
- Balls 3 m apart are fused if a friend has aged one by 30 s.
- Of two independent estimates with 4 s histories, one can win outright: x = 2 with variance 0.04 and 2.4 with 0.039 are `fused` at 2.4.
- A rounded, slanted ellipse is shown too short, and a report that needs over 64 MiB gets no reply.

## 2027-01-08, a second review, at 9b1e8d0

I found two more bugs, both with robots that follow each ball and pass its history on. The code hasn't changed, so the two above are still open. These went well on the built node:
- Simulated practices of 400 frames, with three noisy robots that each miss a fifth of the balls, with views and without. The robots sent single sightings, ran filters of their own, built on the map, or had a node each and swapped maps. With balls 0.5 m or more apart, seen to 5 cm, the map showed each once and wasn't too sure. At 0.2 m, six balls got up to eleven tracks, which led to the bugs.
- Filling the node with 500 balls' sightings, with no histories or with 64-byte names, and letting them all expire. It took up to 520 MB, and still answered every fetch.
- 200 reports sent without waiting, a bad line among good ones, a line cut short, CRLF, a byte order mark, and 900 connections.

T, "ada@100" and the balls' `y` and covariances are as above. The options are the defaults.

### Bugs

**1. Two balls that both robots list apart are shown at one empty spot, and stay there.** Send four reports. The balls of a frame have the indexes 0 and 1, in the order given.
1. ada@0 at x = 2, with variance 0.04.
2. bo@0 at 2.5, with variance 0.04. It's the other ball, but is `fused` with the first, which is fair so far.
3. Ada sees both: ada@0 and ada@100 at 2 with variance 0.02, and ada@100 at 2.5 with 0.04.
4. So does Bo: bo@100 at 2 with variance 0.04, and bo@0 and bo@100 at 2.5 with 0.02.

The right map has balls at 2 and 2.5. It has just those after the third report, and Bo's two lie exactly on them. No estimate is a repeat, and no robot has mixed two balls, so neither of those limits in README.md applies. The node does answer so if the histories are dropped.

With them, Bo's ball at 2 goes into the track at 2.5, and his ball at 2.5 into the track at 2. Both tracks are then at 2.25, so the two objects of his report are shown as one spot.

It doesn't mend. I went on for 90 s, with both robots sending both exact positions every 100 ms, with whole histories, and views with the corners (0, 0), (4, 0), (4, 4), (0, 4). Each sighting after a ball's first took its variance v to 1 / (1 / (v + 0.001) + 25), as a Kalman filter would. Both tracks ended at 2.25 with variance 0.006, over three standard deviations from either ball. If Bo's frames are 10 ms after Ada's, the two tracks instead swap places at every report.

**2. Two balls get four tracks, which never leave.** Run the same 90 s, with the second ball at 2.8. Bo's frames may be at Ada's times or 10 ms after.

The right map has two balls, since every report after the first two lists the same two positions, and every view covers them. The node does end with two if the histories are dropped, if each sighting is sent alone, or if the first frames have both balls.

It starts a third track in the frames of T + 300, and a fourth in those of T + 400. After 90 s it shows two balls at 2 and two at 2.8, each with variance 0.006, and none has been cleared or has expired. NOTES.md says that two tracks are never joined, but here the node makes the spares itself, from exact reports, after it had the right map. With noise of 0.2 m added to each sighting, 34 of 50 runs of 10 s ended with three or four tracks. With the histories dropped, none did.

### For the owner to decide

I saw each of these. They follow from a rule or from a limit in README.md, but could hurt a user.

- **A late sighting can be `gone` on ground where nobody looked.** ada@0 at x = 3.4, with variance 0.04, is cleared by five views with the corners above, from T + 1000 to T + 1004. Then bo@900 at 4.6, with variance 0.01, is `gone`, though it's six of its standard deviations outside them, and the map is empty. If it arrives before the views, the ball stays, at 4.4.
- **Vague sightings of a far ball keep a picked-up one on the map.** Ada's ball at x = 2, with variance 0.0025, is missed by twenty views, 33 ms apart. Before each, Bo sees a ball at 8 with variance 2. The map ends with one ball, at 2.34 with variance 0.1, and none near 8.
- **A copy with no history brings back a cleared ball, once it has been through a second node.** Send a reply's track, without its history, to both nodes, and clear it on the first. That copy is still a `repeat` there. But the second node's map of 100 ms later, sent unchanged with its history, starts a track.
- **A partial history that's passed on unchanged can be news again.** An estimate at T + 100 has variance 0.04, the sighting ada@0 and `unlisted_until_ms` T + 100. A friend ages it to T + 9000 and 0.05. That's `intersected`, and the map's variance falls from 0.139 to 0.06. By README.md's table of actions it's a `repeat`, as it is if `unlisted_until_ms` is T.
- **A far estimate can settle a tie.** With equally sure tracks at x = 2 and 3, a ball at 2.5 moves the second. If its report first lists a ball at 50, which starts a track, it moves the first. Either is as likely, but SPEC.md says that a far estimate moves none.
- **Forgetting counts toward a report's 64 MiB.** After 885,000 sightings and 60,000 views with 64-byte names expired together, a report of 38,000 new sightings got no reply, twice. One of 20,000 was answered.
