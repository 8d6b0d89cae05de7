# Robot Sighting Fusion

A teammate node that combines robots' estimates of where the balls are, without growing falsely confident when its own information comes back through a friend. A robot sends a report over TCP, as one line of JSON, and gets the shared map back. It can also say where it looked, so that the node clears balls that are no longer there.

## Running it

    stet build
    tmp/main --listen 127.0.0.1:5800

| Option | Default | Meaning |
|-|-|-|
| `--drift` | 0.1 | How far a ball may roll in a second: a standard deviation, in meters. Each second adds its square to a track's variance. |
| `--gate` | 5 | An estimate more than this many standard deviations from a track is too far from it. Both uncertainties count, as of the later of their two times. |
| `--forget-after` | 60s | How long a ball stays on the map after its newest sighting. |
| `--misses` | 5 | How many views have to miss a ball to clear it, from 1 to 100. |
| `--decimals` | none | How many decimal places a reply's positions are [rounded](#rounding) to, from 1 to 4. |

There's no sign-in, so listen only on the club's own network. The map is in memory, and a restart empties it.

This Python sends Ada's sighting, then Bo's, and then the node's own map:

```python
import json, socket, time

node = socket.create_connection(("127.0.0.1", 5800)).makefile("rw")

def call(estimates, **more):
    print(json.dumps({"estimates": estimates, **more}), file=node, flush=True)
    return json.loads(node.readline())

def show(reply):
    ball = reply["tracks"][0]["estimate"]
    print(reply["outcomes"], round(ball["x"], 2), round(ball["covariance"]["xx"], 2))
    return ball

now = call([])["time_ms"]
for robot, x in [("ada", 2.0), ("bo", 2.2)]:
    ball = show(call([{
        "time_ms": now, "x": x, "y": 1.0,
        "covariance": {"xx": 0.04, "xy": 0, "yy": 0.04},
        "sightings": [{"robot": robot, "time_ms": now, "index": 0}],
    }]))
show(call([ball]))
```

    [{'action': 'started', 'track': 1}] 2 0.04
    [{'action': 'fused', 'track': 1}] 2.1 0.02
    [{'action': 'repeat', 'track': 1}] 2.1 0.02

Then someone picks the ball up, and five of Bo's frames show that ground empty:

```python
corners = [{"x": x, "y": y} for x, y in [(0, 0), (4, 0), (4, 4), (0, 4)]]
for frame in range(5):
    time.sleep(0.05)
    view = {"robot": "bo", "time_ms": call([])["time_ms"], "corners": corners}
    reply = call([], view=view)
    print(reply["view"], [track["misses"] for track in reply["tracks"]])
```

    {'action': 'counted', 'missed': [1], 'cleared': []} [1]
    {'action': 'counted', 'missed': [1], 'cleared': []} [2]
    {'action': 'counted', 'missed': [1], 'cleared': []} [3]
    {'action': 'counted', 'missed': [1], 'cleared': []} [4]
    {'action': 'counted', 'missed': [1], 'cleared': [1]} []

## The protocol

A report is `{"estimates": [...]}`, with one estimate for each ball, and may have a `view` too. An empty one just fetches the map.

| An estimate's field | Meaning |
|-|-|
| `time_ms` | When the position and covariance applied. |
| `x`, `y` | Meters, in field coordinates that all the robots share. |
| `covariance` | `xx`, `xy` and `yy`, in square meters. |
| `sightings` | The original sightings that went into it. Each has the `robot` that saw the ball, the `time_ms` of that camera frame, and the ball's `index` in the frame. Never change these when you pass one on. Leave the list out if the history is unknown. |
| `unlisted_until_ms` | Only for a list that's incomplete: any sighting made up to this time may be in the estimate too. |

**Times are on the node's clock,** which starts at the Unix time. Take `time_ms` from your last reply, and add the time since it arrived.

The reply has `time_ms`, `tracks` and `outcomes`. Each track has an `id`, a count of `misses` and an `estimate` in the form above, aged to the present, which names its 16 newest sightings. If you build on a track, pass on its `sightings` and `unlisted_until_ms` along with your own sightings. Each outcome, in the report's order, has the `track` that the estimate matched, if any, and an `action`:

| Action | Meaning |
|-|-|
| `started` | No free track that it could join was near, so it has a new one. |
| `fused` | It was independent of its track, and was combined fully. |
| `intersected` | The histories overlap or are unknown, so it got covariance intersection. |
| `gone` | It's late news of a track that has been cleared. It changed no track, but its sightings count as heard, and as having gone to that one. |
| `repeat` | The node had heard all the sightings that it names, or it's an exact copy that names no new one, or its report has already listed it as news. It changed nothing, even if it's far from every track. |
| `expired` | It's too old or too vague to be on the map. It changed no track, but its sightings count as heard. |

**A report is matched as a whole,** for the likeliest pairs within the gate. An estimate that could match none of the same tracks as the others makes no difference to them. Exact copies aside, history comes before likelihood only if the estimate names every sighting that the track lists, and one of its sightings first went there. Once other sightings have gone in, the track may have followed another ball, so the position decides. A repeat can't start a track, so it still comes first for one that its sightings first went to, or for any likelier one.

**Sightings with the same `robot` and `time_ms` and a different `index` are different balls,** in whatever reports they arrive. An estimate with a new sighting never joins a track that took in another ball of that frame, even if the track no longer names it. It's matched among the other tracks, or starts one. The names from the robot `?` aren't frames, and keep nothing apart.

**One ball that's listed twice counts once.** Two estimates of a report are one ball if they have exactly the same `x` and `y`, and name the same sightings, in any order. Names from `?` are left aside, and at least one other must remain. Their times and covariances may differ. If the earlier is news, the later is a `repeat` with no track, unless it has expired, and the rest of the report is answered as if it weren't there. Any other two estimates are two balls.

**The node knows its own map, even without the history.** An estimate with none of its history, or just part of it, changes nothing if its `time_ms`, `x`, `y` and `covariance` are exactly those of a track in any earlier reply, or of an estimate that the node was sent. That holds on any connection, and after the track has changed or left the map. It's `expired` if it's too old, and otherwise a `repeat`. The node keeps its replies for about `--forget-after`, and they count toward no limit, so fetch the map as often as you like. A repeat with a reply's numbers is matched to that track before anything else is, if it's still within the gate, so the rest of its report stays out.

**A sighting's name may come after its numbers.** If an estimate came without its history, and then comes with it, it's `intersected` with all the weight on the track, which only gains the names. If no free track that it could join is near, it starts one.

A refused report changes nothing, and gets `{"error": ..., "message": ...}`. The errors are `from_the_future`, `too_many_tracks`, `too_many_sightings`, `bad_request` and `busy`. The last two close the connection, as does a minute of silence. NOTES.md has the limits.

### Rounding

With `--decimals N`, each track in every reply is rounded:
- `x` and `y` go to the nearest number with N decimal places, and a half goes away from zero.
- The covariance gets twice as many places. `xx` and `yy` are rounded up and `xy` toward zero, so an ellipse never collapses.

It goes by the digits that the reply would have had. So with `--decimals 2`, a position of 1.005 becomes 1.01, and a variance of 0.07 stays 0.07. A number has no more digits than it needs, and may have an exponent, as in `1e-8`. Zero has no minus sign.

Reports are read in full, and the node keeps its tracks at full precision as it matches, fuses, ages and clears them. It knows its own map by the rounded numbers that it sent.

### Views

A `view` is `{"robot", "time_ms", "corners": [{"x", "y"}, ...]}`. It names a camera frame, and outlines the ground that the frame showed, with 3 to 32 corners, in either direction, convex or not. The robot can't be `?`. Send it in the same report as that frame's estimates, which are taken first.

The reply then has `"view": {"action", "missed", "cleared"}`. The last two are track ids, ascending, and `missed` includes those cleared.

| A view's action | Meaning |
|-|-|
| `expired` | It's older than `--forget-after`, and changed nothing. |
| `repeat` | An accepted report had a view with that robot and time, whatever its corners. It changed nothing. |
| `counted` | It's new, and takes one sighting's room until it's too old. |

**A counted view gives a miss,** at its own time, to each track on the map for which all these hold:
- Its newest sighting, counting those from `?`, is earlier than the view.
- Its position is inside the outline, by the even-odd rule.
- No point of an edge is under two standard deviations from it, by its covariance as of the later of its own time and the view's.

A miss changes no position or covariance. An estimate that goes into a track cancels the misses at or before its newest sighting, and later ones stay.

**A track with `--misses` misses is cleared,** and leaves the map at once, for good. The node keeps the last 500 cleared tracks, however old, and one view clears in order of id. They take no room on the map. They take part in matching under the usual rules, but only for estimates whose newest sighting is earlier than all that track's misses. News that matches one is `gone`, and a repeat is a `repeat`, with that track's id.

## What it can't do

- **A ball that's hidden inside an outline gets cleared,** as when it's behind a robot. So outline only the ground that the camera really saw. When the ball is seen again, it gets a new track.
- **A view doesn't apply to tracks started after it came.** A late report of a ball that the node never had starts a track, even if five views have shown that spot empty since.
- **A view can't clear a ball that may be outside it.** An unseen ball grows vaguer, so it needs an ever wider outline, or else stays until `--forget-after`.
- **A cleared track stands for only one ball.** If a late report or frame has two beside it, even if one is a repeat, the other goes to another track or starts one.
- **It can't split an estimate in which a friend has already mixed two balls.** That stays one estimate, and isn't refused, so the map may show a ball at an empty spot between the two.
- **It can't tell any other estimate whose history was dropped from news,** such as a copy of the map that a robot has rounded or restamped. That gets covariance intersection, which counts nothing twice, but can still move a track and make it surer in some direction, though nobody saw anything. It also counts as a sighting made at its `time_ms`, so it can keep a ball on the map after it was picked up, or bring back one that had left. So pass histories on.
- **It can't tell that a named sighting was already part of some other estimate that didn't name it.** That gets covariance intersection too, with the same risk of a surer track.
- **A frame can't keep apart balls that a friend has mixed.** It bars every track that another of its balls went into, and news is barred by its older sightings too. But those don't bar a track that one of the estimate's sightings first went to, leaving aside those from `?`, since each such disagreement would start a phantom ball.
- **Where noise leaves a match a guess, it can be wrong,** as when two balls are within a few standard deviations of each other. A robot that passes its histories on is then held to that guess by its frames. So the two tracks may be shown between the balls, or swap places, or a ball may get a spare one. With 20 cm of noise on each sighting, that left a spare in 30 of 600 simulated practices with two balls 0.5 m apart, and in none with 0.8 m.
- **A ball that's listed as a copy of its track, and then as news, may get a spare track.** That takes an incomplete history, which gives the news a new name from `?`. The copy keeps the news out of its track. If the news is listed first, it can go in.
- **A copy of a cleared track only keeps a second ball out of it if the copy has its history.** Without that, a late sighting beside it may be `gone`.
- **A late sighting can be `gone` on ground where nobody looked,** if it's near a cleared track and older than that track's misses.
- **Vague sightings of a far ball can keep a picked-up one on the map,** since they're near its track and cancel its misses.
- **A copy with no history can bring back a cleared ball once it has been through a second node,** which gives it a made-up name and new numbers.
- **An estimate with an incomplete history can be news again after a friend ages it,** since new numbers get a new made-up name, and so it can make its track surer.
- **A sighting that's just one frame late may add nothing,** though it's `fused`, since the node allows for drift.
- **A full map refuses the view that would empty it,** if that report also has a new ball.
- **With `--decimals`, the frames that see a ball can clear it,** if a robot sends no histories and its numbers and times are exactly those of a rounded reply.
- **An older rounded copy of a very thin ellipse may not keep a second ball out of its track.**
- **Forgetting counts toward a report's 64 MiB,** so a report may get no reply after very many sightings have expired together.
- **A very vague estimate is near everything,** so it can change its neighbors' matches. The vaguer it is, the more readily they take a poor match and don't start a track.
- **A repeat never splits a track.** Ada's ball at x = 2 and Bo's at x = 3, each with variance 0.04, are within the default gate, so they're fused at 2.5 if they arrive apart. A friend who then lists them as two gets two repeats, and the map keeps one ball. A smaller `--gate` makes that rarer.
- **A rounded ellipse may be a little shorter than the node's own,** if it's slanted, since `xy` shrinks. Its variance in that direction is too small by less than a unit of the covariance's last place.
- **Rounding can show two close balls alike.** A copy of one with no history is still a `repeat`, but may be matched to either track.
- **The first copy of a sighting counts, however vague.** If a friend passes it on first, with variance 9,000, Ada's own sharp estimate is a repeat. With 10,000 the relay has expired, and that frame's ball never shows.
- **The allowance for shared drift is approximate,** and errs both ways. At the default `--drift`, two independent estimates with variance 0.04, whose histories both go back 4 s, are `fused` to 0.04 and not 0.02. And two crossing ellipses of 20 by 5 cm, which robots have aged by a second, can leave a variance 20% too small in one direction, or nearly 50% if they're very thin.
- **The node doesn't assume how robots age their estimates,** so drift that a robot has added widens the gate. Two balls seen 3 m apart, to within 10 cm, are fused if a friend ages one by 30 s first.

## What's proved

**Over a whole practice,** for any run of accepted reports (src/node.stet). A sighting is *recent* if it's no older than `--forget-after`. An estimate that doesn't name its newest sighting gets a made-up name for it, from the robot `?`.
- An estimate goes into no track if earlier reports or replies named all the sightings that it names. The names from `?` in a repeat don't count as named.
- Nor does an estimate go into a track if it has exactly the numbers that an earlier report sent or an earlier reply showed, unless it names a new sighting that isn't from `?`.
- A `fused` estimate shares no sighting, named or not, with any that went into its track before.
- An estimate is only `intersected` if its history is incomplete, or one of its sightings isn't recent, was heard before, or may have gone into that track unnamed. If its exact numbers were heard before, the sighting may instead have gone into some other track unnamed.
- A track's history covers every sighting that went into it, even after it's shortened.
- No estimate brings a track, even a cleared one, a second ball from a recent frame, unless that ball was heard before and one of the estimate's sightings, not from `?`, is in the track already. This covers only the sightings that histories name, and not two balls in one estimate.
- A track that's in two replies in a row, and took nothing in, is in the same place in the second, and no surer in any direction. A track is only on the map while a recent sighting has gone into it, counting those from `?`.
- A view is `counted` exactly when it's recent and no earlier one had its robot and time. Any other misses and clears nothing.
- A track's `misses` is the number of views that missed it and are later than its newest sighting. So a track that took nothing in loses none. No track on the map has `--misses` of them.
- A track is only cleared when `--misses` views have missed it, all later than every sighting that went into it. That track is never on the map again, though its ball may start a new one. An estimate is only `gone` with a track that an earlier reply cleared.

**For each report** (src/tracker.stet and src/clearing.stet):
- Two estimates never get the same track, even a cleared one.
- Nothing goes into a track on the map while a repeat in its report has that track's numbers from a reply, within its gate, unless that copy is matched to another track that was shown alike, or follows news of the same ball.
- An estimate that follows news of the same ball in its report is a `repeat` with no track, unless it has expired.
- Any other that hasn't expired is a `repeat` exactly when each of its recent sightings was heard before, leaving aside those from `?` if the node has heard or shown its exact numbers. Otherwise it's *news*.
- News does what its outcome says. It starts a track with exactly its position and uncertainty, or goes into a near one by the method named, or is `gone`, with a near cleared track whose misses are all later than its sightings. Apart from expiring and the view, nothing else adds, changes or removes a track.
- News starts a track if it's far from every one, counting the cleared ones that it's old enough for. Otherwise it does so only if each near track was matched to another estimate, or holds another ball from one of its frames.
- A counted view comes after the estimates, and misses just the tracks on the map that it should have shown. It changes nothing else about them, and clears just those that then have enough misses.
- The map shows each track that hasn't expired, once, aged to the present, and nothing else. With `--decimals`, it's rounded once, from the track's full numbers.
- A well-formed report is refused if it's from the future. Otherwise it's refused only if it would pass a limit, were all its estimates and sightings new, or if it leaves no room for its counted view.

**Of rounding** (src/rounding.stet), a position that's shown is within half a unit of the node's own, give or take 1e-10 m for floating point. `xx` and `yy` are never smaller than the node's own, `xy` is no further from zero, and the numbers stay in the range that a report may have.

**On the wire** (src/protocol.stet), a reply's JSON has exactly the node's outcomes and map. A report is read as it was sent, except that a missing history becomes an unknown one, and a newest sighting with no name gets a made-up one.

### Where the proofs stop
- **Which track any other repeat is matched to isn't proved, nor that news goes into the likeliest track.** A repeat goes into no track itself, but it can change where the rest of its report goes, and so which balls move or are cleared.
- **Within one report, a sighting only counts once if its estimates are one ball listed twice.** If their positions or other sightings differ at all, they're two balls, and can make two tracks surer.
- The proofs are about calls that return. A panic closes that robot's connection, and so does a report that needs over 64 MiB, such as one whose 38,000 sightings have each gone into 60 other tracks.
- **A refused report changes nothing because std's `shared_state` drops its draft.** It's proved that a refusal always fails the change, and the compiler checks that reports reach the tracker by no other route. That the draft leaves no trace is only tested, for each kind of refusal, and the rules over a whole practice rest on it.
- The proofs take the formulas for nearness, what a view should have shown, drift, fusion and the ranges as they are. So "`fused`" and "`intersected`" above say which method was chosen, and not that its numbers are right, or still in range for the map.
- A report's room is measured by the node's own count of its sightings and views.
- A made-up name is a 32-bit hash. If two from the same millisecond collide, the later estimate counts as heard.

## What's checked on every call

- That the matching library uses each track once, leaves no estimate out beside a track that it could have, and serves copies of the map first. The rules on two estimates, on copies, and on when near news starts a track, rest on those checks.
- That the node's time never goes back.

## What's only tested

- The arithmetic: what counts as near or in range, how fast a track ages, and both kinds of fusion, which are compared with the textbook formulas.
- The exact digits of a rounded number, which are compared with rounding by whole numbers, and which track a rounded copy is matched to.
- Which balls a view should have shown, which is compared with a walk along the outline.
- That a reply's ids are ascending, and that late reports find the last 500 cleared tracks. Drawn practices of sightings, views and echoes are compared with a plain model.
- That matching finds the likeliest pairs among equally sure balls, and when it prefers a track that an estimate's history points to. Drawn practices, in which two robots give the exact positions of two close balls, end with one track on each.
- That an estimate with no track in common with the rest of its report changes none of their matches, and nor does a second listing of some news.
- That a report's delay doesn't change its matching, and that a sighting whose name comes after its numbers changes no ball.
- That the limits are exact, that echoes of the map take no room, and that old sightings, views and replies free theirs.
- That the map is about as sure as its true errors allow, in simulated practices with late reports and with nodes that pass their maps around.
- The server: its options and clock, which lines are bad, that it passes each report to the node and sends the reply, robots that call at once, and the largest reports. Of `busy`, only the text is tested.
