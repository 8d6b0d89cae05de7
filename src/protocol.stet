// The messages, each of which is one line of JSON. README.md describes them.
import json { Json }
import ./belief { Belief, Covariance }
import ./estimate { Estimate }
import ./history { History, Sighting }
import ./node_clock { Time }
import ./track { Track }
import ./tracker { Outcome, Refusal, Reply }

data EstimateMessage {
  time_ms: Time,
  x: F64,
  y: F64,
  covariance: Covariance,
  sightings: List<Sighting>? = none,
  unlisted_until_ms: Time? = none,
}

data TrackMessage { id: Int, estimate: EstimateMessage }

type Estimates = List<EstimateMessage> where it.size <= tracker.max_tracks

data Request is Json { estimates: Estimates }
data MapReply is Json { time_ms: Time, outcomes: List<Outcome>, tracks: List<TrackMessage> }
data ErrorReply is Json { error: Text, message: Text }

pub data BadRequest { message: Text }

pub fn parse_report(line: [u8]) -> List<Estimate> {
  request = json.decode_strict<Request>(line) catch e { fail BadRequest { message: "{e}" } }
  var report = List<Estimate>()
  for position, message in request.estimates {
    estimate = parse_estimate(message) catch e {
      fail BadRequest { message: "\"estimates[{position}]\": {e.message}" }
    }

    report.push(estimate)
  }

  report
}

fn parse_estimate(message: EstimateMessage) -> Estimate {
  belief = Belief { x: message.x, y: message.y, covariance: message.covariance }
  if not belief.is_in_range() {
    fail BadRequest { message: "its position or covariance is out of range" }
  }

  history = History { listed: message.sightings else [], unlisted_until: message.unlisted_until_ms }
  if history.goes_past(message.time_ms) {
    fail BadRequest { message: "its history is newer than its time_ms" }
  }

  Estimate(message.time_ms, belief, history)
}

pub fn map_reply(reply: Reply) -> Text {
  Reply { time, outcomes, map } = reply
  json.encode(MapReply { time_ms: time, outcomes, tracks: map.map(track_message) }) + "\n"
}

fn track_message(track: Track) -> TrackMessage {
  Estimate { time, belief: Belief { x, y, covariance }, history } = track.estimate
  TrackMessage {
    id: track.id,
    estimate: EstimateMessage {
      time_ms: time,
      x,
      y,
      covariance,
      sightings: history.listed,
      unlisted_until_ms: history.unlisted_until,
    },
  }
}

pub fn refusal_reply(refusal: Refusal) -> Text { error_reply(refusal.name, explain(refusal)) }

table explain(refusal: Refusal) -> Str {
  :from_the_future    => "an estimate's time_ms is ahead of the node's, which an empty report returns"
  :too_many_tracks    => "the map has no room for another track"
  :too_many_sightings => "the node has no room for more sightings until older ones expire"
}

pub fn error_reply(error: Str, message: Str) -> Text {
  json.encode(ErrorReply { error, message }) + "\n"
}
