// Finds the boundary crossings that a boat must have made. It may have made others unseen.
import ./chart { Place }
import ./clock { Minute, Span, micros_a_minute }
import ./fleet { Cover }
import ./timeline { Timeline }
import ./track { Fix }

// Where a boat certainly was. That it was in outer waters, or out of them, can be certain even when
// no one place is.
pub type Whereabouts = place(Place) | outer_waters | covered_waters

pub fn Whereabouts.is_outer(self, cover: Cover) -> Bool {
  match self {
    :place(place) => cover.is_outer(place)
    :outer_waters => true
    :covered_waters => false
  }
}

// Within the window, the boat was in `from` and then in `to`. Where the two aren't neighbors, it
// went through other places on the way.
pub data Crossing { from: Whereabouts, to: Whereabouts, window: Span }

// `time` is in microseconds, and decides the order. The boat was there at some time in `window`.
data Sighting {
  time: Int,
  window: Span,
  whereabouts: Whereabouts,
  harbors: [Place],  // It was in each of these.
  is_reported: Bool = false,
}

fn Sighting.at(minute: Minute, whereabouts: Whereabouts, harbors: [Place]) -> Sighting {
  Sighting {
    time: minute * micros_a_minute,
    window: Span { start: minute, end: minute },
    whereabouts,
    harbors,
  }
}

fn Sighting.of(fix: Fix) -> Sighting {
  Sighting {
    time: fix.report.time,
    window: fix.report.window(),
    whereabouts: :place(fix.place),
    harbors: fix.harbors,
    is_reported: true,
  }
}

// Sightings in a row that the boat needn't have crossed any boundary between.
data Stay {
  last: read Sighting,
  harbors: List<Place>,  // Those that have all the sightings.
}

pub fn of(fixes: [Fix], timeline: Timeline, cover: Cover) -> List<Crossing> {
  seen = sightings(fixes, timeline, cover)
  told = most_exact(seen, cover)
  first = told.first() else return []
  var stay = Stay(first), found = List<Crossing>()
  for next in told[1..] {
    if stay.try_extend(next) { continue }
    found.push(stay.crossing_to(next))
    stay = Stay(next)
  }

  found
}

// Each spell in outer waters, or out of them, is told by its places if any of those is certain.
fn most_exact(seen: [Sighting], cover: Cover) -> List<Sighting> {
  seen.chunks_by(it => it.whereabouts.is_outer(cover)).flat_map(spell => {
    placed = spell.filter(it => it.whereabouts is :place(_))
    if placed.is_empty() { copy spell } else { placed }
  })
}

fn Stay.new(first: Sighting) -> Stay { Stay { last: first, harbors: first.harbors } }

// Returns false if the boat must have crossed a boundary. A stay in harbor goes on for as long as
// any one harbor has all of it, whichever is shown for a shared berth.
fn Stay.try_extend(edit self, next: Sighting) -> Bool {
  from next

  harbors = track.common_harbors(@harbors, next.harbors)
  is_in_same_waters = @harbors.is_empty() and @last.whereabouts == next.whereabouts
  if harbors.is_empty() and not is_in_same_waters { return false }

  self = Stay { last: next, harbors }
  true
}

fn Stay.crossing_to(self, after: Sighting) -> Crossing {
  before = @last

  // A boat that goes on from a shared berth into the next harbor has left the one that it stayed
  // in.
  is_berth_move = not track.common_harbors(before.harbors, after.harbors).is_empty()
  from: Whereabouts = if is_berth_move { :place(@harbors[0]) } else { before.whereabouts }

  // It may have left as it reported, and two reports may have been sent the other way around.
  window = if is_berth_move or (before.is_reported and after.is_reported) {
    before.window.joined(after.window)
  } else {
    Span { start: before.window.start, end: after.window.end }
  }

  Crossing { from, to: after.whereabouts, window }
}

fn sightings(fixes: [Fix], timeline: Timeline, cover: Cover) -> List<Sighting> {
  // Top speed alone can put a boat in a place that it never reported from.
  var starts = List<Sighting>(), ends = List<Sighting>()
  for stretch in timeline.stretches {
    whereabouts = certain_among(stretch.places, cover) else continue
    harbors: [Place] = if whereabouts is :place(:harbor(_)) { stretch.places } else { [] }
    starts.push(Sighting.at(stretch.span.start, whereabouts, harbors))
    ends.push(Sighting.at(stretch.span.end, whereabouts, harbors))
  }

  // The sort is stable, so at any one moment a stretch ends, then fixes come, then a stretch
  // starts.
  reported = fixes.map(fix => Sighting.of(fix))
  (ends + reported + starts).sorted_by(sighting => sighting.time)
}

fn certain_among(possible: [Place], cover: Cover) -> Whereabouts? {
  if possible is [only] { return :place(only) }
  if possible.all(place => cover.is_outer(place)) { return :outer_waters }
  if possible.any(place => cover.is_outer(place)) { none } else { :covered_waters }
}
