// The maps that the node has sent, so that it knows a track that comes back without its history.
//
// A track ages, so every reply has different numbers. Instead of those, this keeps the time of each
// reply and each version of a track, and ages and rounds the version again to compare it with an
// estimate.
import shared_state { Table, Visitor }
import ./belief { Belief }
import ./estimate { Estimate }
import ./node_clock { Time }
import ./rounding { round_alike, rounded, rounded_coordinate }
import ./track { Track }
import ./tuning { Tuning }

// A new page starts with the whole map again, so it has room for twice the map, and this many more.
const spare_versions = 64

// What's left of a track in a reply, once its history is dropped.
pub data Showing { id: Int, time: Time, belief: Belief }

pub spec fn Showing.is_of(self, track: Track, now: Time, tuning: Tuning) -> Bool {
  @id == track.id
    and @time == now
    and track.estimate.time <= now
    and rounded(track.estimate.belief_at(now, tuning), tuning.decimals) == @belief
}

// A track between two changes. It was in every reply from `first_sent` to `last_sent`.
data Version { id: Int, time: Time, belief: Belief, first_sent: Time, last_sent: Time }

// A run of replies, with every version that they showed. So a search only reads the pages of its
// own time, and an old page can be dropped whole.
type Page { times: List<Time>, versions: List<Version> = [] } where times.size > 0
  claim every j in 0..@times.size {
    every i in 0..j { @times[i] < @times[j] }
  }
  claim every version in @versions {
    version.first_sent <= version.last_sent <= @times[@times.size - 1]
  }

pub type Sent {
  pub readonly tuning: Tuning,
  times_per_page: Size,
  full_pages: Table<Int, Page> = Table(),  // by number, from `oldest_page` up to `page_number`
  oldest_page: Size = 0,
  page_number: Size = 0,
  page: Page = Page { times: [0] },
  positions: Map<Int, Size> = Map(),  // where each track of the last reply is in `page`, by its id
}
  // The pages are in order of time.
  claim @oldest_page <= @page_number
  claim every n in @oldest_page..@page_number {
    @full_pages.get(n) is some(page) and page.end() <= @page.start()
  }
  claim every later in @oldest_page..@page_number {
    every earlier in @oldest_page..later {
      @full_pages.get(earlier) is some(a)
        and @full_pages.get(later) is some(b)
        and a.end() <= b.start()
    }
  }
  claim are_current(@positions, @page.versions, @page.end())

spec fn are_current(positions: Map<Int, Size>, versions: [Version], time: Time) -> Bool {
  every id, at in positions {
    at < versions.size and versions[at].id == id and versions[at].last_sent >= time
  }
}

// The claims on `new`, `add` and `forget_before` say what this means.
pub spec fn Sent.has(self, showing: Showing) -> Bool {
  opaque
  @page.has(showing, @tuning) or any n in @oldest_page..@page_number {
    @full_pages.get(n) is some(page) and page.has(showing, @tuning)
  }
}

pub fn Sent.new(tuning: Tuning, times_per_page: Size = 1024) -> Sent {
  claim every showing: Showing { not result.has(showing) }

  Sent { tuning, times_per_page }
}

pub fn Sent.visit_tables(edit self, edit visitor: Visitor) {
  claim every showing: Showing { @has(showing) == (old self).has(showing) }

  @full_pages.visit(edit visitor)
}

// The time of the last reply.
pub fn Sent.latest(self) -> Time { @page.end() }

// Returns the ids of the tracks that a reply at `time` showed with exactly this belief.
pub fn Sent.ids_of(self, time: Time, belief: Belief) -> List<Int> {
  claim every id: Int { result.has(id) == @has(Showing { id, time, belief }) }

  var ids = @page.ids_of(time, belief, @tuning)
  skipped =
    (@page_number - @oldest_page).partition_point(at => @full_page(@oldest_page + at).end() < time)
  for number in @oldest_page + skipped..@page_number {
    invariant every id: Int {
      showing = Showing { id, time, belief }
      ids.has(id)
        == (@page.has(showing, @tuning) or any n in @oldest_page..number {
          @full_pages.get(n) is some(done) and done.has(showing, @tuning)
        })
    }

    page = @full_page(number)
    ids.append(page.ids_of(time, belief, @tuning))
    if page.end() > time { break }  // One millisecond's replies can span several pages.
  }

  ids
}

fn Sent.full_page(self, number: Int) -> read Page {
  @full_pages.get(number) else panic("the pages are numbered without gaps")
}

// Records a reply that shows these tracks, aged to `now`.
pub fn Sent.add(edit self, tracks: [Track], now: Time) {
  require now >= @latest()

  claim @latest() == now
  claim every showing: Showing {
    @has(showing)
      == ((old self).has(showing) or any track in tracks { showing.is_of(track, now, @tuning) })
  }

  if @page.times.size >= @times_per_page
      or @page.versions.size >= 2 * tracks.size + spare_versions {
    @turn_page(now)
  }

  @positions = @page.add(tracks, now, @positions)
}

fn Sent.turn_page(edit self, now: Time) {
  proved require now >= @latest()

  claim @latest() == now
  claim every showing: Showing { @has(showing) == (old self).has(showing) }

  @full_pages.put(@page_number, replace(edit @page, Page { times: [now] }))
  @page_number += 1
  @positions.clear()
}

pub fn Sent.forget_before(edit self, time: Int) {
  claim every showing: Showing {
    if @has(showing) {
      (old self).has(showing)
    } else {
      showing.time < time or not (old self).has(showing)
    }
  }

  while @oldest_page < @page_number and @full_page(@oldest_page).end() < time { @drop_page() }
}

fn Sent.drop_page(edit self) {
  proved require @oldest_page < @page_number

  claim every showing: Showing {
    if @has(showing) {
      (old self).has(showing)
    } else {
      showing.time <= (old self).full_page(old @oldest_page).end() or not (old self).has(showing)
    }
  }

  @full_pages.remove(@oldest_page)
  @oldest_page += 1
}

fn Page.start(self) -> Time { @times[0] }
fn Page.end(self) -> Time { @times[@times.size - 1] }

spec fn Page.has(self, showing: Showing, tuning: Tuning) -> Bool {
  opaque

  claim if result { @start() <= showing.time <= @end() }

  @times.has(showing.time) and any version in @versions { version.has(showing, tuning) }
}

// Takes the positions of the last reply's tracks, and returns those of this one's.
fn Page.add(edit self, tracks: [Track], now: Time, previous: Map<Int, Size>) -> Map<Int, Size> {
  proved require now >= @end() and are_current(previous, @versions, @end())

  claim @start() == old @start() and @end() == now and are_current(result, @versions, now)
  claim every tuning: Tuning {
    every showing: Showing {
      @has(showing, tuning)
        == ((old self).has(showing, tuning)
          or any track in tracks { showing.is_of(track, now, tuning) })
    }
  }

  if @end() != now { @times.push(now) }
  var positions = Map<Int, Size>()
  for track in tracks {
    invariant are_current(previous, @versions, old @end())
      and are_current(positions, @versions, now)

    positions[track.id] = @add_track(track, previous.get(track.id))
  }

  positions
}

// Adds a track to the page's last reply, and returns where its version is.
fn Page.add_track(edit self, track: Track, previous: Size?) -> Size {
  proved require if previous is some(at) {
    at < @versions.size
      and @versions[at].id == track.id
      and every time in @times { time <= @versions[at].last_sent or time == @end() }
  }

  claim @times == old @times and @versions.size >= old @versions.size
  claim every at, was in old @versions {
    @versions[at].id == was.id and @versions[at].last_sent >= was.last_sent
  }

  claim result < @versions.size
    and @versions[result].id == track.id
    and @versions[result].last_sent == @end()
  claim every tuning: Tuning {
    every showing: Showing {
      @has(showing, tuning)
        == ((old self).has(showing, tuning) or showing.is_of(track, @end(), tuning))
    }
  }

  now = @end()
  Estimate { time, belief, .. } = track.estimate
  if previous is some(at) and @versions[at].time == time and @versions[at].belief == belief {
    prove every tuning: Tuning {
      every other: Belief {
        if time <= now {
          (shown_after(@versions[at].belief, now - time, tuning) == other)
            == (shown_after(belief, now - time, tuning) == other)
        }
      }
    } by {
      show_alike(@versions[at].belief, belief, now - time, tuning, other)
    }

    @versions[at].last_sent = now
    return at
  }

  @versions.push(Version { id: track.id, time, belief, first_sent: now, last_sent: now })
  @versions.size - 1
}

fn Page.ids_of(self, time: Time, belief: Belief, tuning: Tuning) -> List<Int> {
  claim every id: Int { result.has(id) == @has(Showing { id, time, belief }, tuning) }

  if @times.get(@times.partition_point(sent => sent < time)) != time { return [] }
  @versions.filter(version => version.showed(time, belief, tuning)).map(version => version.id)
}

spec fn Version.has(self, showing: Showing, tuning: Tuning) -> Bool {
  @id == showing.id
    and @time <= showing.time
    and @first_sent <= showing.time <= @last_sent
    and shown_after(@belief, showing.time - @time, tuning) == showing.belief
}

// Comparing x first saves aging and rounding most versions.
fn Version.showed(self, time: Time, belief: Belief, tuning: Tuning) -> Bool {
  @first_sent <= time <= @last_sent
    and rounded_coordinate(@belief.x, tuning.decimals) == belief.x
    and shown_after(@belief, time - @time, tuning) == belief
}

fn shown_after(belief: Belief, elapsed_ms: Int, tuning: Tuning) -> Belief {
  rounded(belief.widened(tuning.drift_variance(elapsed_ms)), tuning.decimals)
}

// Two equal beliefs may differ in the sign of a zero.
proof fn show_alike(a: Belief, b: Belief, elapsed_ms: Int, tuning: Tuning, other: Belief) {
  require a == b, elapsed_ms >= 0

  claim (shown_after(a, elapsed_ms, tuning) == other)
    == (shown_after(b, elapsed_ms, tuning) == other)

  drift = tuning.drift_variance(elapsed_ms)
  prove drift.is_finite()
  round_alike(a.widened(drift), b.widened(drift), tuning.decimals, other)
}
