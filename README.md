# Robot Sighting Fusion

This program keeps one shared map of the balls on a practice field, for a team of robots. Each robot tells this *node* where it thinks the balls are and how sure it is, and gets the whole map back. The node keeps a record of which camera sightings it has heard, so it doesn't grow falsely confident when the same information comes back through a friend. A robot can also say where it looked, so that the node clears balls that are no longer there.

Read [Running it](#running-it) and [Talking to the node](#talking-to-the-node) to get a robot working. The [fine points](#fine-points), the [limits](#limits) and [what's proved](#whats-proved) can wait.

## Running it

Build the node and start it:

    stet build
    tmp/main --listen 127.0.0.1:5800

There's no sign-in, so listen only on the club's own network. The map is in memory, and a restart empties it.

While the node runs, run this Python. Ada and Bo each see one ball, and then a robot sends the node's own map back. Then someone picks the ball up, and five of Bo's camera frames show that ground empty.

```python
import json, socket, time

node = socket.create_connection(("127.0.0.1", 5800)).makefile("rw")

def call(estimates, **more):
    print(json.dumps({"estimates": estimates, **more}), file=node, flush=True)
    return json.loads(node.readline())

def show(reply):
    ball = reply["tracks"][0]["estimate"]
    print(reply["outcomes"], round(ball["x"], 2), round(ball["covariance"]["xx"], 2))
    return ball

now = call([])["time_ms"]
for robot, x in [("ada", 2.0), ("bo", 2.2)]:
    ball = show(call([{
        "time_ms": now, "x": x, "y": 1.0,
        "covariance": {"xx": 0.04, "xy": 0, "yy": 0.04},
        "sightings": [{"robot": robot, "time_ms": now, "index": 0}],
    }]))
show(call([ball]))

corners = [{"x": x, "y": y} for x, y in [(0, 0), (4, 0), (4, 4), (0, 4)]]
for frame in range(5):
    time.sleep(0.05)
    view = {"robot": "bo", "time_ms": call([])["time_ms"], "corners": corners}
    reply = call([], view=view)
    print(reply["view"], [track["misses"] for track in reply["tracks"]])
```

It prints the lines below. Bo's sighting halves the variance, the map that came back changes nothing, and the fifth empty frame clears the ball.

    [{'action': 'started', 'track': 1}] 2 0.04
    [{'action': 'fused', 'track': 1}] 2.1 0.02
    [{'action': 'repeat', 'track': 1}] 2.1 0.02
    {'action': 'counted', 'missed': [1], 'cleared': []} [1]
    {'action': 'counted', 'missed': [1], 'cleared': []} [2]
    {'action': 'counted', 'missed': [1], 'cleared': []} [3]
    {'action': 'counted', 'missed': [1], 'cleared': []} [4]
    {'action': 'counted', 'missed': [1], 'cleared': [1]} []

| Option | Default | Meaning |
|-|-|-|
| `--drift` | 0.1 | How far a ball may roll in a second, as a standard deviation in meters. Each second adds its square to a ball's variance. |
| `--gate` | 5 | How many standard deviations apart two positions can be, and still be one ball. |
| `--forget-after` | 60s | How long a ball stays on the map after its newest sighting. |
| `--misses` | 5 | How many frames have to show that a ball is gone to clear it, from 1 to 100. |
| `--decimals` | none | How many decimal places a reply's positions are [rounded](#rounding) to, from 1 to 4. |

## Talking to the node

### Words

- A *sighting* is one ball in one camera frame.
- An *estimate* says where one ball is and how uncertain that is. Its *numbers* are its time, position and covariance, and its *history* names the sightings that went into it.
- A *track* is one ball on the node's map.
- An estimate is *near* a track if it's within `--gate` of it. Both uncertainties count, as of the later of their two times.
- A *made-up name* stands in for an estimate's newest sighting, if its history doesn't name that. The node makes it from the estimate's numbers. Its robot is `?`, and its time is the latest that the sighting could have had.
- A *repeat* is an estimate that the node knew already. Any other is *news*, unless it has expired.
- A *copy* is a repeat with exactly the numbers that some reply gave a track.

### Sending a report

A robot connects over TCP, sends a *report* as one line of JSON, and gets one line back. A report is `{"estimates": [...]}`, with one estimate for each ball. An empty one just fetches the map.

| An estimate's field | Meaning |
|-|-|
| `time_ms` | When the position and covariance applied. |
| `x`, `y` | Meters, in field coordinates that all the robots share. |
| `covariance` | `xx`, `xy` and `yy`, in square meters. |
| `sightings` | Its history. Each sighting has the `robot` that saw the ball, the `time_ms` of that frame, and the ball's `index` in the frame. Leave the list out if the history is unknown. |
| `unlisted_until_ms` | Only for a history that's incomplete. Any sighting made up to this time may be in the estimate too. |

**Times are on the node's clock,** which starts at the Unix time. Take `time_ms` from your last reply, and add the time since it arrived.

**Always pass histories on, and never change a sighting's name.** If you build on a track, send its `sightings` and `unlisted_until_ms` along with your own sightings.

### Reading the reply

The reply has `time_ms`, `tracks` and `outcomes`. Each track has an `id`, a count of `misses`, and an `estimate` in the form above. That estimate is aged to the present, and names the track's 16 newest sightings.

There's an outcome for each estimate, in the report's order. It has the `track` that the estimate matched, if any, and an `action`:

| Action | Meaning |
|-|-|
| `started` | It has a new track. Any near track went to another estimate, or holds another ball from one of its frames. |
| `fused` | It was independent of its track, so the two were combined fully. |
| `intersected` | The histories overlap or are unknown, so the two were combined cautiously, by covariance intersection. |
| `repeat` | It changed nothing, even if it's far from every track. The node had heard every sighting that it names, and a made-up name counts as one of those. It's also a repeat if the node knew its exact numbers and only a made-up name is new, or if its report has already listed that ball as news. |
| `gone` | It's late news of a track that has been cleared. It changed no track, but its sightings count as heard, and as having gone to that one. |
| `expired` | It's too old or too vague to be on the map. It changed no track, but its sightings count as heard. |

A report that's refused changes nothing, and gets `{"error": ..., "message": ...}`. The errors are `from_the_future`, `too_many_tracks`, `too_many_sightings`, `bad_request` and `busy`. The last two close the connection, as does a minute of silence. NOTES.md gives the largest sizes and numbers that the node takes.

### Saying where you looked

A report may also have a `view`, which is `{"robot", "time_ms", "corners": [{"x", "y"}, ...]}`. It names a camera frame, and outlines the ground that the frame showed. The outline has 3 to 32 corners, in either direction, and needn't be convex. The robot can't be `?`. Send a view in the same report as its frame's estimates, which are taken first.

A view gives a *miss* to each track that it should have shown. A track with `--misses` misses is *cleared*, and leaves the map at once and for good.

The reply then has `"view": {"action", "missed", "cleared"}`. The last two are lists of track ids in ascending order, and `missed` includes those cleared.

| A view's action | Meaning |
|-|-|
| `counted` | It's new, and gave its misses. |
| `repeat` | An accepted report had a view with that robot and time, whatever its corners. It changed nothing. |
| `expired` | It's older than `--forget-after`, and changed nothing. |

## Fine points

### Matching

**A report is matched as a whole.** Copies are matched first, each to its own track if that's still near, so the rest of the report stays out of it. Then the node makes the likeliest pairs of near estimates and tracks. NOTES.md says when a history counts for more than likelihood.

**Two balls of one frame stay apart,** in whatever reports they arrive. Sightings with the same `robot` and `time_ms` and a different `index` are different balls. So an estimate with a new sighting never joins a track that took in another ball of that frame, even if the track no longer names it. Made-up names keep nothing apart.

**One ball that's listed twice counts once.** Two estimates of a report are one ball if they have exactly the same `x` and `y`, and name the same sightings in any order. Made-up names are left aside, and at least one other must remain. Their times and covariances may differ. If the earlier is news, the later is a `repeat` with no track, unless it has expired. The rest of the report is answered as if it weren't there.

**The node knows its own map, even without the history.** An estimate that has lost some or all of its history changes nothing if its numbers are exactly those of a track in an earlier reply, or of an estimate that the node was sent. That holds on any connection, and after the track has changed or left the map. The node keeps its replies for about `--forget-after`, and they count toward no limit, so fetch the map as often as you like.

**A sighting's name may come after its numbers.** If an estimate comes without its history and then with it, it's `intersected`, and the track only gains the names. If it can have no near track, it starts one.

### Misses and cleared tracks

A counted view gives a miss, at the view's time, to each track on the map for which all these hold:
- Its newest sighting, even a made-up one, is earlier than the view.
- Its position is inside the outline, by the even-odd rule.
- Every edge is at least two standard deviations from it, by its covariance as of the later of its own time and the view's.

A miss changes no position or covariance. An estimate that goes into a track cancels the misses at or before its newest sighting, and later ones stay.

The node keeps the last 500 cleared tracks, however old, and one view clears in order of id. They take no room on the map. They're matched under the usual rules, but only with estimates whose newest sighting is earlier than all that track's misses. News that matches one is `gone`, and a repeat is a `repeat` with that track's id.

### Rounding

With `--decimals N`, each track in every reply is rounded:
- `x` and `y` go to the nearest number with N decimal places, and a half goes away from zero.
- The covariance gets twice as many places. `xx` and `yy` are rounded up and `xy` toward zero, so an ellipse never collapses.

Rounding goes by the digits that the reply would have had. So with `--decimals 2`, a position of 1.005 becomes 1.01, and a variance of 0.07 stays 0.07. A number has no more digits than it needs, and may have an exponent, as in `1e-8`. Zero has no minus sign.

The node reads reports and keeps its tracks at full precision. It knows its own map by the rounded numbers that it sent.

## Limits

**When histories are missing:**
- A map that a robot has rounded or restamped, and sent with no history, looks like news. It can move a track, make it surer in some direction, keep a ball on the map or bring one back.
- A copy with no history can also bring back a cleared ball once it has been through a second node.
- An estimate with an incomplete history can be news again after a friend ages it, since new numbers get a new made-up name.
- A named sighting may have been part of an earlier estimate that didn't name it. It's `intersected`, but can still make its track surer.
- A copy of a cleared track only keeps a second ball out of that track if the copy has its history.
- A report may list one ball as a copy of its track, and then as news with a new made-up name. The copy keeps the news out, so the ball may get a spare track. If the news is listed first, it can go in.
- About one pair in four billion of estimates with the same time get the same made-up name, and the later then counts as heard.

**When balls are close together:**
- Noise can make a match a guess, and a robot's frames then hold the node to it. The tracks may be shown between the balls, or swap places, or a ball may get a spare track. With 20 cm of noise, that left a spare in 30 of 600 simulated practices with two balls 0.5 m apart, and in none with 0.8 m.
- A repeat never splits a track. Ada's ball at x = 2 and Bo's at x = 3, each with variance 0.04, are fused at 2.5 if they arrive apart. They stay one ball when a friend lists them as two. A smaller `--gate` makes that rarer.
- The node can't split an estimate in which a friend has mixed two balls. It takes it, so the map may show a ball between the two. A frame can't keep such balls apart either.
- A sighting that's in two estimates of one report counts twice if their positions or other sightings differ at all.

**When estimates are vague or old:**
- A very vague estimate is near everything, so it can make its neighbors take a poor match and not start a track.
- Vague sightings of a far ball can keep a picked-up one on the map, since they cancel its misses.
- The first estimate with a sighting counts, however vague. If a friend passes it on with variance 9,000, Ada's own sharp estimate is a repeat. With 10,000 the friend's has expired, and that frame's ball never shows.
- Drift that a robot has added widens the gate, since the node doesn't assume how robots age their estimates. Two balls seen 3 m apart, to within 10 cm, are fused if a friend ages one by 30 s first.
- The allowance for drift is approximate, and can be too cautious. A sighting that's just one frame late may be `fused` and add nothing. Two estimates with variance 0.04, whose histories go back 4 s, are fused to 0.04 and not 0.02, and a slightly surer one wins outright.
- That allowance can also be too bold. Two crossing ellipses of 20 by 5 cm, which robots have aged by a second, can leave a variance 20% too small in one direction, or nearly 50% if they're very thin.

**With views:**
- A ball that's hidden inside an outline gets cleared, as when it's behind a robot. So outline only the ground that the camera really saw. When the ball is seen again, it gets a new track.
- A view doesn't apply to tracks that start after it came. So a late report can start a track on ground that five views have since shown empty.
- A late sighting near a cleared track can be `gone`, even on ground where nobody looked.
- A cleared track stands for only one ball. If a late report or frame has two beside it, even if one is a repeat, the other goes to another track or starts one.
- An unseen ball grows vaguer, so it takes an ever wider outline to clear it. Otherwise it stays until `--forget-after`.
- A full map refuses the view that would empty it, if that report also has a new ball.

**With `--decimals`:**
- A slanted ellipse may be shown a little too short, by less than a unit of the covariance's last place.
- Two close balls may be shown alike. A copy of one with no history is still a `repeat`, but may match either track.
- An older copy of a very thin ellipse may not keep a second ball out of its track.
- The frames that see a ball can clear it, if a robot sends no histories and its numbers are exactly those of a reply, since each is then a copy.

**With very large loads:**
- A report that needs over 64 MiB gets no reply, and its connection is closed. One whose 38,000 sightings have each gone into 60 other tracks needs that much.
- Forgetting old sightings counts toward that 64 MiB. If forgetting alone needs more, the node answers nobody until it's restarted. That happened when 885,000 sightings with 64-byte names expired together.

## What's proved

`stet prove` proves what follows for every input. The claims in the files named have the exact conditions.

**Over a whole practice** (src/node.stet):
- An estimate goes into no track if earlier reports or replies named all its sightings, not counting a repeat's made-up names. Nor does it if its exact numbers were sent or shown before, and it names no new sighting that's real.
- A `fused` estimate shares no sighting, named or not, with any that went into its track before. One is only `intersected` if its history is incomplete, or has a sighting that's too old or may have come before.
- A track's history covers every sighting that went into it.
- No estimate brings a track a second named ball from a recent frame, unless that ball was heard before and the track already has one of the estimate's sightings.
- A track that takes nothing in stays where it was and gets no surer. It leaves the map once its newest sighting is older than `--forget-after`.
- A view counts just once. A track is cleared when `--misses` views have missed it, all later than its sightings, and no sooner. That track never returns.

**For each report** (src/tracker.stet and src/clearing.stet):
- Two estimates never get the same track, even a cleared one.
- Nothing goes into a track on the map while its report has a near copy of it, unless that copy stands for another track that was shown alike, or follows news of the same ball.
- An estimate that hasn't expired is a `repeat` just when the table of actions says so, where a sighting older than `--forget-after` counts as heard. One that follows news of the same ball gets no track.
- News does what its outcome says, and only goes to a near track. Apart from expiring and the view, nothing else adds, changes or removes a track.
- News starts a track if it's far from every one, counting the cleared ones that it's old enough for. Otherwise it only does so if each near track went to another estimate, or holds another ball from one of its frames.
- A counted view misses just the tracks that it should have shown, and changes nothing else about them.
- The map shows each track that hasn't expired, once, aged to the present, and nothing else.
- A well-formed report is refused if it's from the future, and otherwise only if it may not fit.

**A rounded position** is within half a unit of the node's own, give or take 1e-10 m. `xx` and `yy` are never rounded down, and a rounded track is in range to be sent back (src/rounding.stet).

**A reply's JSON** has exactly the node's outcomes and map. A report is read as it was sent, except that a missing history becomes an unknown one, and a made-up name may be added (src/protocol.stet).

The proofs stop at these points:
- They don't say that news goes into the likeliest track, or which track a repeat gets, apart from the rule on copies. A repeat changes no track itself, but it can change where the rest of its report goes.
- They take the formulas for nearness, drift, fusion, the ranges and what a view should have shown as they are. So they say which method was chosen, and not that its numbers are right or still in range.
- They cover the calls that return. A panic closes that robot's connection.
- They take the node's own count of its sightings and views as the room that it has used.
- They rest on a refused report leaving no trace. It's proved that a refusal always fails the change, and the compiler checks that reports take no other route. That the library `shared_state` then drops the whole change is only tested.

Two things are checked on every call, and the node panics if they fail. One is that its time never goes back. The other is that the matching library uses each track once, leaves no estimate out beside a track that it could have, and serves copies first. The statements on two estimates, on copies, and on when near news starts a track rest on that check.

## What's only tested

`stet test --scripts` runs the tests. These things are tested and not proved:
- The arithmetic of nearness, ranges, aging and fusion is tested, and fusion is compared with the textbook formulas.
- The digits of a rounded number are compared with rounding by whole numbers.
- The balls that a view should have shown are compared with a walk along its outline.
- Random practices of sightings, views and copies are compared with a plain model. That covers the order of a reply's ids, and which cleared tracks are kept.
- Matching finds the likeliest pairs among equally sure balls, follows a history when it should, and gives a rounded copy its track. Two close balls that two robots report exactly end with one track each.
- A report's matches aren't changed by its delay, by a second listing of some news, or by an estimate with no track in common with the rest.
- A sighting whose name comes after its numbers changes no ball.
- The limits on room are exact, copies take none, and old sightings, views and replies free theirs.
- The map is about as sure as its true errors allow, in simulated practices with late reports and with nodes that pass their maps around.
- The server is tested with its options, its clock, bad lines, robots that call at once, and the largest reports. Of `busy`, only the text is tested.
