# Robot Sighting Fusion

A teammate node that combines robots' estimates of where the balls are, without growing falsely confident when its own information comes back through a friend. A robot sends a report over TCP, as one line of JSON, and gets the shared map back.

## Running it

    stet build
    tmp/main --listen 127.0.0.1:5800

| Option | Default | Meaning |
|-|-|-|
| `--drift` | 0.1 | How far a ball may roll in a second: a standard deviation, in meters. Each second adds its square to a track's variance. |
| `--gate` | 5 | An estimate more than this many standard deviations from a track is too far from it. Both uncertainties count. |
| `--forget-after` | 60s | How long a ball stays on the map after its newest sighting. |

There's no sign-in, so listen only on the club's own network. The map is in memory, and a restart empties it.

This Python sends Ada's sighting, then Bo's, and then the node's own map:

```python
import json, socket

node = socket.create_connection(("127.0.0.1", 5800)).makefile("rw")

def call(estimates):
    print(json.dumps({"estimates": estimates}), file=node, flush=True)
    return json.loads(node.readline())

def show(reply):
    ball = reply["tracks"][0]["estimate"]
    print(reply["outcomes"], round(ball["x"], 2), round(ball["covariance"]["xx"], 2))
    return ball

now = call([])["time_ms"]
for robot, x in [("ada", 2.0), ("bo", 2.2)]:
    ball = show(call([{
        "time_ms": now, "x": x, "y": 1.0,
        "covariance": {"xx": 0.04, "xy": 0, "yy": 0.04},
        "sightings": [{"robot": robot, "time_ms": now, "index": 0}],
    }]))
show(call([ball]))
```

    [{'action': 'started', 'track': 1}] 2 0.04
    [{'action': 'fused', 'track': 1}] 2.1 0.02
    [{'action': 'repeat', 'track': 1}] 2.1 0.02

## The protocol

A report is `{"estimates": [...]}`, with one estimate for each ball. An empty one just fetches the map.

| An estimate's field | Meaning |
|-|-|
| `time_ms` | When the position and covariance applied. |
| `x`, `y` | Meters, in field coordinates that all the robots share. |
| `covariance` | `xx`, `xy` and `yy`, in square meters. |
| `sightings` | The original sightings that went into it. Each has the `robot` that saw the ball, the `time_ms` of that camera frame, and the ball's `index` in the frame. Never change these when you pass one on. Leave the list out if the history is unknown. |
| `unlisted_until_ms` | Only for a list that's incomplete: any sighting made up to this time may be in the estimate too. |

**Times are on the node's clock,** which starts at the Unix time. Take `time_ms` from your last reply, and add the time since it arrived.

The reply has `time_ms`, `tracks` and `outcomes`. Each track has an `id` and an `estimate` in the form above, aged to the present, which names its 16 newest sightings. If you build on a track, pass on its `sightings` and `unlisted_until_ms` along with your own sightings. Each outcome, in the report's order, has the `track` that the estimate matched, if any, and an `action`:

| Action | Meaning |
|-|-|
| `started` | No free track that it could join was near, so it has a new one. |
| `fused` | It was independent of its track, and was combined fully. |
| `intersected` | The histories overlap or are unknown, so it got covariance intersection. |
| `repeat` | The node had heard all its sightings, or it's an exact copy with no history. It changed nothing, even if it's far from every track. |
| `expired` | It's too old to be on the map. It changed nothing. |

**Sightings with the same `robot` and `time_ms` and a different `index` are different balls,** in whatever reports they arrive. An estimate with a new sighting never joins a track that took in another ball of that frame, even if the track no longer names it. It's matched among the other tracks, or starts one. The names from the robot `?` aren't frames, and keep nothing apart.

**The node knows its own map, even without the history.** An estimate with no history changes nothing if its `time_ms`, `x`, `y` and `covariance` are exactly those of a track in any earlier reply, or of an estimate that the node was sent. That holds on any connection, and after the track has changed or left the map. It's `expired` if its own `time_ms` is too old, and otherwise a `repeat`. The node keeps its replies for about `--forget-after`, and they count toward no limit, so fetch the map as often as you like.

A refused report changes nothing, and gets `{"error": ..., "message": ...}`. The errors are `from_the_future`, `too_many_tracks`, `too_many_sightings`, `bad_request` and `busy`. The last two close the connection, as does a minute of silence. NOTES.md has the limits.

## What it can't do

- **It can't split an estimate in which a friend has already mixed two balls.** That stays one estimate, and isn't refused, so the map may show a ball at an empty spot between the two.
- **It can't tell any other estimate whose history was dropped from news,** such as a rounded or restamped copy of the map. That gets covariance intersection, which counts nothing twice, but can still move a track and make it surer in some direction, though nobody saw anything. It also counts as a sighting made at its `time_ms`, so it can keep a ball on the map after it was picked up, or bring back one that had left. So pass histories on.

## What's proved

These hold for every report that the tracker (src/tracker.stet) accepts.
- Once a sighting has been heard by name, it always counts as heard. A report of such sightings, or of copies that the node knows as its own tracks, leaves the tracks exactly as an empty report would. An estimate that names a robot's sighting is never taken for such a copy, but finding the copies is only tested.
- Two estimates in one report never get the same track, and a track takes in at most one of them. This rests on the matching library using each track once, which is checked on every call.
- An estimate with a new sighting never gets the track that another ball of that frame first went to.
- Apart from expiring, a track is changed only by an estimate that's near it and isn't a repeat. A recent estimate that isn't a repeat and is far from every track starts a new one, with exactly its position and uncertainty.
- An estimate is combined fully exactly when its history is complete and none of its sightings was heard before, or could have reached that track unnamed. Keeping track of the unnamed ones is only tested.
- A track's history covers every sighting that went into it, even after it's shortened.

## What's only tested

- The arithmetic: what counts as near or expired, aging, and both kinds of fusion, which are compared with the textbook formulas.
- That matching finds the likeliest pairs, and that an exact copy with no history is known as a repeat, whether it's of an estimate or of a track in a reply. The record of replies is compared with a plain list of them.
- That a frame's balls also stay apart when one of them goes into a second track, or arrives again along with other news.
- That the map is about as sure as its true errors allow, in simulated practices with late reports and with nodes that pass their maps around.
- The server: its JSON, refusals, robots that call at once, and the largest reports.
