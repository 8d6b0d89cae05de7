// A report may list one ball more than once, as when a relay hears a sighting by two routes.
part of tracker

// One listing of each ball is its `main` one. One that comes `after_news` of that ball is a repeat
// with no track. Any other is a `spare`, which only gets a track that nothing else wants.
type Listing = main | after_news | spare

spec fn is_listed_earlier(report: [Estimate], at: Int) -> Bool {
  at < report.size and any i in 0..at { report[i].is_same_ball(report[at]) }
}

spec fn is_after_news(report: [Estimate], at: Int, before: Tracker, now: Time) -> Bool {
  opaque

  claim if result { is_listed_earlier(report, at) }

  at < report.size and any i in 0..at {
    report[i].is_same_ball(report[at]) and is_news(report[i], before, now)
  }
}

fn Tracker.listings(self, report: [Estimate], now: Time) -> List<Listing> {
  proved require @has_forgotten_old(now)

  claim result.size == report.size
  claim every at, listing in result {
    (listing is :after_news) == is_after_news(report, at, self, now)
  }

  marks = report.map(Mark.of)
  standings = report.map(estimate => @standing(estimate, now))
  List.filled_by(report.size, at => listing_at(at, marks, standings))
}

fn listing_at(at: Size, marks: [Mark], standings: [Standing]) -> Listing {
  proved require at < marks.size == standings.size

  claim (result is :after_news)
    == any i in 0..at { standings[i] is :news and marks[i].is_same(marks[at]) }

  if any i in 0..at { standings[i] is :news and marks[i].is_same(marks[at]) } { return :after_news }
  is_outranked = standings[at] is not :news and any i, mark in marks {
    (Int(standings[i]), i) < (Int(standings[at]), at) and mark.is_same(marks[at])
  }

  if is_outranked { :spare } else { :main }
}

// Of a ball's listings, the main one is the first of those that stand highest here.
type Standing = news | map_copy | repeat | expired

fn Tracker.standing(self, estimate: Estimate, now: Time) -> Standing {
  proved require @has_forgotten_old(now)

  claim (result is :news) == is_news(estimate, self, now)

  if estimate.is_expired(now, @tuning) { return :expired }
  if not @knows(estimate) { return :news }
  if @has_shown(estimate) { :map_copy } else { :repeat }
}

// What the listings of one ball have in common.
data Mark { x: F64, y: F64, names: Set<Sighting> }

spec fn Mark.is_of(self, estimate: Estimate) -> Bool {
  identical(@x, estimate.belief.x)
    and identical(@y, estimate.belief.y)
    and every sighting: Sighting {
      @names.has(sighting) == (sighting.robot != "?" and estimate.history.listed.has(sighting))
    }
}

fn Mark.of(estimate: Estimate) -> Mark {
  claim result.is_of(estimate)

  names = estimate.history.listed.filter(sighting => not sighting.is_made_up())
  Mark { x: estimate.belief.x, y: estimate.belief.y, names: Set.of(names) }
}

fn Mark.is_same(self, other: Mark) -> Bool {
  claim every a: Estimate {
    every b: Estimate {
      if @is_of(a) and other.is_of(b) { result == a.is_same_ball(b) }
    }
  }

  not @names.is_empty() and self == other
}
