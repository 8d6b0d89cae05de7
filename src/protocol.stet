// The messages, each of which is one line of JSON. README.md describes them.
import json { Json }
import ./belief { Belief, Covariance }
import ./estimate { Estimate }
import ./history { Frame, History, RobotName, Sighting, unknown_robot }
import ./node_clock { Time }
import ./track { Track }
import ./tracker { Outcome, Refusal, Reply, ViewOutcome }
import ./view { Outline, View }

data EstimateMessage is Json {
  time_ms: Time,
  x: F64,
  y: F64,
  covariance: Covariance,
  sightings: List<Sighting>? = none,
  unlisted_until_ms: Time? = none,
}

data TrackMessage { id: Int, misses: Int, estimate: EstimateMessage }

type Estimates = List<EstimateMessage> where it.size <= tracker.max_tracks

type Viewer = RobotName where it != unknown_robot, "can't be ?"
data ViewMessage { robot: Viewer, time_ms: Time, corners: Outline }

data Request { estimates: Estimates, view: ViewMessage? = none }
Request is Json { null_is_none = false }

data MapReply is Json {
  time_ms: Time,
  outcomes: List<Outcome>,
  view: ViewOutcome?,
  tracks: List<TrackMessage>,
}

data ErrorReply is Json { error: Text, message: Text }

pub data Report { estimates: List<Estimate>, view: View? }
pub data BadRequest { message: Text }

spec fn EstimateMessage.has_numbers_of(self, estimate: Estimate) -> Bool {
  @time_ms == estimate.time
    and identical(Belief { x: @x, y: @y, covariance: @covariance }, estimate.belief)
}

spec fn EstimateMessage.history(self) -> History {
  History { listed: @sightings else [], unlisted_until: @unlisted_until_ms }
}

// A history that names its newest sighting, as each track's does, is read just as it was sent. Any
// other only gains a made-up name.
spec fn is_read_as(message: EstimateMessage, estimate: Estimate) -> Bool {
  given = message.history()
  is_unknown = given.listed.is_empty() and given.unlisted_until is none
  message.has_numbers_of(estimate)
    and estimate.belief.is_in_range()
    and if is_unknown {
      estimate.has_no_history()
    } else if given.names_newest() {
      estimate.history == given
    } else {
      estimate.history.unlisted_until == given.unlisted_until
        and estimate.history.listed.last() is some(name)
        and name.robot == "?"
        and estimate.history.listed == given.listed + [name]
    }
}

spec fn is_view_read_as(message: ViewMessage?, view: View?) -> Bool {
  sent = message else return view is none
  view is some(View { frame, corners })
    and frame.robot == sent.robot
    and frame.time == sent.time_ms
    and identical(corners, sent.corners)
}

spec fn is_written_as(reply: Reply, message: MapReply) -> Bool {
  message.time_ms == reply.time
    and message.outcomes == reply.outcomes
    and message.view == reply.view
    and message.tracks.size == reply.map.size
    and every i, track in reply.map {
      written = message.tracks[i]
      written.id == track.id
        and written.misses == track.misses.size
        and written.estimate.has_numbers_of(track.estimate)
        and written.estimate.history() == track.estimate.history
    }
}

pub fn parse_report(line: [u8]) -> Report {
  claim if succeeds {
    any request: Request {
      json.means_strictly(json.unmarked(line), request)
        and result.estimates.size == request.estimates.size
        and every i, message in request.estimates { is_read_as(message, result.estimates[i]) }
        and is_view_read_as(request.view, result.view)
    }
  }

  request = json.decode_strict<Request>(line) catch e { fail BadRequest { message: "{e}" } }
  var estimates = List<Estimate>()
  for position, message in request.estimates {
    estimate = parse_estimate(message) catch e {
      fail BadRequest { message: "\"estimates[{position}]\": {e.message}" }
    }

    estimates.push(estimate)
  }

  Report { estimates, view: request.view.map(parse_view) }
}

fn parse_view(message: ViewMessage) -> View {
  View { frame: Frame { time: message.time_ms, robot: message.robot }, corners: message.corners }
}

fn parse_estimate(message: EstimateMessage) -> Estimate {
  spec given = message.history()

  claim if succeeds { is_read_as(message, result) }
  claim succeeds
    == (Belief { x: message.x, y: message.y, covariance: message.covariance }.is_in_range()
      and (given.unlisted_until else 0) <= message.time_ms
      and every sighting in given.listed { sighting.time <= message.time_ms })

  belief = Belief { x: message.x, y: message.y, covariance: message.covariance }
  if not belief.is_in_range() {
    fail BadRequest { message: "its position or covariance is out of range" }
  }

  history = History { listed: message.sightings else [], unlisted_until: message.unlisted_until_ms }
  if history.goes_past(message.time_ms) {
    fail BadRequest { message: "its history is newer than its time_ms" }
  }

  Estimate(message.time_ms, belief, history)
}

pub fn map_reply(reply: Reply) -> Text {
  // A robot reads exactly the node's outcomes and map, with no digit lost.
  claim any message: MapReply {
    json.means(result, message) and is_written_as(reply, message)
  }

  Reply { time, outcomes, view, map } = reply
  json.encode(MapReply { time_ms: time, outcomes, view, tracks: map.map(track_message) }) + "\n"
}

fn track_message(track: Track) -> TrackMessage {
  Estimate { time, belief: Belief { x, y, covariance }, history } = track.estimate
  TrackMessage {
    id: track.id,
    misses: track.misses.size,
    estimate: EstimateMessage {
      time_ms: time,
      x,
      y,
      covariance,
      sightings: history.listed,
      unlisted_until_ms: history.unlisted_until,
    },
  }
}

pub fn refusal_reply(refusal: Refusal) -> Text {
  error = if refusal is :view_from_the_future { Refusal.from_the_future } else { refusal }
  error_reply(error.name, explain(refusal))
}

table explain(refusal: Refusal) -> Str {
  :from_the_future      => "an estimate's time_ms is ahead of the node's, which an empty report returns"
  :view_from_the_future => "the view's time_ms is ahead of the node's, which an empty report returns"
  :too_many_tracks      => "the map has no room for another track"
  :too_many_sightings   => "the node has no room for more sightings until older ones expire"
}

pub fn error_reply(error: Str, message: Str) -> Text {
  json.encode(ErrorReply { error, message }) + "\n"
}
