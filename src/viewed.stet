// The frames whose views the node has counted.
import shared_state { PriorityQueue, Table, Visitor }
import ./heard { max_dropped_at_once }
import ./history { Frame }

pub type Viewed {
  frames: Table<Frame, ()> = Table(),
  oldest_first: PriorityQueue<Frame> = PriorityQueue(),
}

pub fn Viewed.new() -> Viewed {
  claim every frame: Frame { not result.has(frame) }

  Viewed {}
}

pub fn Viewed.visit_tables(edit self, edit visitor: Visitor) {
  claim every frame: Frame { @has(frame) == (old self).has(frame) }

  @frames.visit(edit visitor)
  @oldest_first.visit(edit visitor)
}

pub fn Viewed.size(self) -> Size { @frames.size() }

pub fn Viewed.has(self, frame: Frame) -> Bool { @frames.has(frame) }

pub fn Viewed.add(edit self, frame: Frame) {
  claim @size() <= old @size() + 1
  claim every other: Frame { @has(other) == ((old self).has(other) or other == frame) }

  @frames.put(frame, ())
  @oldest_first.push(frame)
}

pub fn Viewed.forget_before(edit self, time: Int) {
  claim @size() <= old @size()
  claim every frame: Frame {
    if @has(frame) { (old self).has(frame) } else { frame.time < time or not (old self).has(frame) }
  }

  for _ in 0..max_dropped_at_once {
    oldest = @oldest_first.first() else return
    if oldest.time >= time { return }
    @frames.remove(oldest)
    _ = @oldest_first.pop()
  }
}
