// The walks that she has left unfinished. A plan is written as a route too, so the plans are kept
// in a second list of this kind.
import json { Json }

// Saved walks may have been edited, so these have to cope with anything.
must not panic

const most_kept = 50

// `yard` is an `Edition.key`, and route.stet has the form of a route.
pub data LeftWalk { yard: Text, route: Text }
LeftWalk is Json { is_saved = true }

// The one that she moved in longest ago comes first.
pub data Walks { left: List<LeftWalk> = [] }
Walks is Json

// Each walk is saved as a line of its own, so that damage to one loses no other.
pub fn to_lines(walks: Walks) -> Text { walks.left.map(walk => json.encode(walk)).join("\n") }

pub fn from_lines(text: Str) -> Walks? {
  Walks { left: text.lines().filter_map(line => json.try_decode<LeftWalk>(line)) }
}

pub fn Walks.route_in(self, yard: Str) -> Text? {
  claim if result is some(route) {
    any walk in @left { walk.yard == yard and walk.route == route }
  } else {
    every walk in @left { walk.yard != yard }
  }

  @left.last_where(walk => walk.yard == yard)?.route
}

pub fn Walks.forget(edit self, yard: Str) {
  claim @left == (old @left).filter(walk => walk.yard != yard)

  @left.retain(walk => walk.yard != yard)
}

pub fn Walks.keep(edit self, yard: Str, route: Str) {
  spec others = (old @left).filter(walk => walk.yard != yard)
  claim @route_in(yard) == route

  // It becomes the newest of at most 50, and only the oldest make way for it.
  claim @left.size == min(others.size + 1, 50) and @left[@left.size - 1].yard == yard
  claim @left[..@left.size - 1] == others[others.size + 1 - @left.size..]

  @forget(yard)
  @left.push(LeftWalk { yard, route })
  if @left.size > most_kept { @left.remove_range(0, @left.size - most_kept) }
}
