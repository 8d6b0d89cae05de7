// The maps that the node has sent, so that it knows a track that comes back without its history.
//
// A track ages, so every reply has different numbers. Instead of those, this keeps the time of each
// reply and each version of a track, and ages the version again to compare it with an estimate.
import shared_state { Queue, Visitor }
import ./belief { Belief }
import ./node_clock { Time }
import ./track { Track }
import ./tuning { Tuning }

// A new page starts with the whole map again, so it has room for twice the map, and this many more.
const spare_versions = 64

// A track between two changes. It was in every reply from `first_sent` to `last_sent`.
data Version { id: Int, time: Time, belief: Belief, first_sent: Time, last_sent: Time }

// A run of replies, with every version that they showed. So a search only reads the pages of its
// own time, and an old page can be dropped whole.
data Page { times: List<Time> = [], versions: List<Version> = [] }

pub type Sent {
  tuning: Tuning,
  times_per_page: Size,
  full_pages: Queue<Page> = Queue(),
  page: Page = Page {},
  positions: Map<Int, Size> = Map(),  // where each track of the last reply is in `page`, by its id
}

pub fn Sent.new(tuning: Tuning, times_per_page: Size = 1024) -> Sent {
  Sent { tuning, times_per_page }
}

pub fn Sent.visit_tables(edit self, edit visitor: Visitor) { @full_pages.visit(edit visitor) }

// Returns the ids of the tracks that a reply at `time` showed with exactly this belief.
pub fn Sent.ids_of(self, time: Time, belief: Belief) -> List<Int> {
  var ids = @page.ids_of(time, belief, @tuning)
  count = @full_pages.size()
  first = count.partition_point(at => @full_page(at).ends_before(time))
  for at in first..count {
    page = @full_page(at)
    ids.append(page.ids_of(time, belief, @tuning))
    if page.times.last() != time { break }  // One millisecond's replies can span several pages.
  }

  ids
}

fn Sent.full_page(self, at: Int) -> read Page {
  @full_pages.get(at) else panic("the position is in the queue")
}

// Records a reply that shows these tracks, aged to `now`. `now` must never go back.
pub fn Sent.add(edit self, tracks: [Track], now: Time) {
  if @page.times.size >= @times_per_page
      or @page.versions.size >= 2 * tracks.size + spare_versions {
    @full_pages.push_back(replace(edit @page, Page {}))
    @positions.clear()
  }

  if @page.times.last() != now { @page.times.push(now) }
  previous = replace(edit @positions, Map())
  for Track { id, estimate, .. } in tracks {
    if previous.get(id) is some(at)
        and @page.versions[at].time == estimate.time
        and @page.versions[at].belief == estimate.belief {
      @positions[id] = at
      @page.versions[at].last_sent = now
    } else {
      @positions[id] = @page.versions.size
      @page.versions.push(Version {
        id,
        time: estimate.time,
        belief: estimate.belief,
        first_sent: now,
        last_sent: now,
      })
    }
  }
}

pub fn Sent.forget_before(edit self, time: Int) {
  while @full_pages.first() is some(page) and page.ends_before(time) { @full_pages.pop_front() }
}

fn Page.ends_before(self, time: Int) -> Bool {
  last = @times.last() else return true
  last < time
}

fn Page.ids_of(self, time: Time, belief: Belief, tuning: Tuning) -> List<Int> {
  if @times.get(@times.partition_point(sent => sent < time)) != time { return [] }
  @versions.filter(version => version.showed(time, belief, tuning)).map(version => version.id)
}

fn Version.showed(self, time: Time, belief: Belief, tuning: Tuning) -> Bool {
  @first_sent <= time <= @last_sent
    and @belief.widened(tuning.drift_variance(time - @time)) == belief
}
