// What each estimate of a report is to the node. This is worked out once, before anything changes.
part of tracker

// One estimate of a report. A report may list a ball more than once, as when a relay hears a
// sighting by two routes.
data Listing {
  standing: Standing,

  // Another listing of its ball outranks it. So it only gets a track that no other estimate wants,
  // or, if it's a copy of the map, one that it's a copy of.
  is_spare: Bool,

  // The track that its numbers went to without their names, if it only adds those.
  unnamed_source: Int?,
}

// A listing outranks those of its ball that come after it here, and then those later in the report.
type Standing =
  | news
  | map_copy    // a repeat with exactly the numbers that a reply gave some track
  | repeat      // any other estimate that the node knew already
  | after_news  // the report has already listed its ball as news
  | expired

spec fn Listing.is_of(self, report: [Estimate], at: Int, before: Tracker, now: Time) -> Bool {
  estimate = report.get(at) else return false
  is_expired = estimate.is_expired(now, before.tuning)
  (@unnamed_source is not none) == is_relabeled(estimate, before.tracks, before, now)
    and (@standing is :expired) == is_expired
    and (@standing is :after_news) == (not is_expired and is_after_news(report, at, before, now))
    and if @standing is :news | :map_copy | :repeat { @standing.is_of(estimate, before, now) }
}

// It's the estimate's standing, were it alone in its report.
spec fn Standing.is_of(self, estimate: Estimate, before: Tracker, now: Time) -> Bool {
  match self {
    :news => is_news(estimate, before, now)
    :map_copy | :repeat => not estimate.is_expired(now, before.tuning)
      and is_repeat(estimate, before, now)
      and (self is :map_copy) == has_copied_numbers(estimate, before.sent)
    :after_news => false
    :expired => estimate.is_expired(now, before.tuning)
  }
}

fn Tracker.listings(self, report: [Estimate], now: Time) -> List<Listing> {
  proved require @has_forgotten_old(now)

  claim result.size == report.size
  claim every at, listing in result { listing.is_of(report, at, self, now) }

  marks = report.map(Mark.of)
  standings = report.map(estimate => @standing_alone(estimate, now))
  prove every i in 0..report.size { (standings[i] is :news) == is_news(report[i], self, now) }
  prove every at in 0..report.size {
    every i in 0..at {
      marks[i].is_same(marks[at]) == report[i].is_same_ball(report[at])
    }
  }

  List.filled_by(report.size, at => {
    is_after = standings[at] is not :expired and follows_news(at, marks, standings)
    prove is_after == (standings[at] is not :expired and is_after_news(report, at, self, now))
    Listing {
      standing: if is_after { :after_news } else { standings[at] },
      is_spare: standings[at] is :map_copy | :repeat and is_outranked(at, marks, standings),
      unnamed_source: @unnamed_source(report[at]),
    }
  })
}

fn Tracker.standing_alone(self, estimate: Estimate, now: Time) -> Standing {
  proved require @has_forgotten_old(now)

  claim result.is_of(estimate, self, now)

  if estimate.is_expired(now, @tuning) { return :expired }
  has_copied = @is_copied_by(estimate)

  // A made-up name only stands for some numbers, so it isn't news if they aren't.
  knows_numbers = has_copied or @heard.has(estimate.fingerprint())
  is_known = estimate.history.listed.all(sighting => {
    @heard.has(sighting) or (knows_numbers and sighting.is_made_up())
  })

  if not is_known { return :news }
  if has_copied { :map_copy } else { :repeat }
}

// Whether a reply gave some track exactly its numbers.
fn Tracker.is_copied_by(self, estimate: Estimate) -> Bool {
  claim result == has_copied_numbers(estimate, @sent)

  not @sent.ids_of(estimate.time, estimate.belief).is_empty()
}

// If an estimate only puts names to numbers that came without them, this returns the track that
// those were matched with.
fn Tracker.unnamed_source(self, estimate: Estimate) -> Int? {
  claim every now: Time {
    if @has_forgotten_old(now) {
      (result is not none) == is_relabeled(estimate, @tracks, self, now)
    }
  }

  fingerprint = estimate.fingerprint()
  if @heard.has_forgotten(fingerprint) { return none }
  id = try @heard.track_of(fingerprint)
  for tracks in [@tracks[..], @cleared.value[..]] {
    source = tracks.first_where(track => track.id == id) else continue
    if not estimate.history.listed.any(sighting => source.lacks(sighting, @heard)) { return id }
  }

  none
}

fn follows_news(at: Size, marks: [Mark], standings: [Standing]) -> Bool {
  proved require at < marks.size == standings.size

  claim result == any i in 0..at { standings[i] is :news and marks[i].is_same(marks[at]) }

  any i in 0..at { standings[i] is :news and marks[i].is_same(marks[at]) }
}

fn is_outranked(at: Size, marks: [Mark], standings: [Standing]) -> Bool {
  proved require at < marks.size == standings.size

  any i, mark in marks {
    (Int(standings[i]), i) < (Int(standings[at]), at) and mark.is_same(marks[at])
  }
}

// What the listings of one ball have in common.
data Mark { x: F64, y: F64, names: Set<Sighting> }

spec fn Mark.is_of(self, estimate: Estimate) -> Bool {
  identical(@x, estimate.belief.x)
    and identical(@y, estimate.belief.y)
    and every sighting: Sighting {
      @names.has(sighting) == (sighting.robot != "?" and estimate.history.listed.has(sighting))
    }
}

fn Mark.of(estimate: Estimate) -> Mark {
  claim result.is_of(estimate)

  names = estimate.history.listed.filter(sighting => not sighting.is_made_up())
  Mark { x: estimate.belief.x, y: estimate.belief.y, names: Set.of(names) }
}

fn Mark.is_same(self, other: Mark) -> Bool {
  claim every a: Estimate {
    every b: Estimate {
      if @is_of(a) and other.is_of(b) { result == a.is_same_ball(b) }
    }
  }

  @x == other.x and @y == other.y and not @names.is_empty() and @names == other.names
}
