// Finds the boundary crossings that a boat must have made. It may have made others unseen.
import ./chart { Place }
import ./clock { Minute, Span, micros_a_minute }
import ./fleet { Cover }
import ./timeline { Timeline }
import ./track { Fix }

// Where a boat certainly was. That it was in outer waters, or out of them, can be certain even when
// no one place is.
pub type Whereabouts = place(Place) | outer_waters | covered_waters

pub fn Whereabouts.is_outer(self, cover: Cover) -> Bool {
  match self {
    :place(place) => cover.is_outer(place)
    :outer_waters => true
    :covered_waters => false
  }
}

// Within the window, the boat was in `from` and then in `to`. Where the two aren't neighbors, it
// went through other places on the way.
pub data Crossing { from: Whereabouts, to: Whereabouts, window: Span }

// `time` is in microseconds, and decides the order. The boat was there at some time in `window`.
data Sighting { time: Int, window: Span, whereabouts: Whereabouts, is_reported: Bool = false }

fn Sighting.at(minute: Minute, whereabouts: Whereabouts) -> Sighting {
  Sighting {
    time: minute * micros_a_minute,
    window: Span { start: minute, end: minute },
    whereabouts,
  }
}

fn Sighting.of(fix: Fix) -> Sighting {
  Sighting {
    time: fix.report.time,
    window: fix.report.window(),
    whereabouts: :place(fix.place),
    is_reported: true,
  }
}

pub fn of(fixes: [Fix], timeline: Timeline, cover: Cover) -> List<Crossing> {
  // Each stay in outer waters, or out of them, is told by its places if any of those is certain.
  seen = sightings(fixes, timeline, cover)
  told = seen.chunks_by(it => it.whereabouts.is_outer(cover)).flat_map(stay => {
    placed = stay.filter(it => it.whereabouts is :place(_))
    if placed.is_empty() { copy stay } else { placed }
  })

  var found = List<Crossing>()
  for at in 1..told.size {
    (before, after) = (told[at - 1], told[at])
    if before.whereabouts == after.whereabouts { continue }

    // Two reports may have been sent the other way around.
    window = if before.is_reported and after.is_reported {
      before.window.joined(after.window)
    } else {
      Span { start: before.window.start, end: after.window.end }
    }

    found.push(Crossing { from: before.whereabouts, to: after.whereabouts, window })
  }

  found
}

fn sightings(fixes: [Fix], timeline: Timeline, cover: Cover) -> List<Sighting> {
  // Top speed alone can put a boat in a place that it never reported from.
  var starts = List<Sighting>(), ends = List<Sighting>()
  for stretch in timeline.stretches {
    whereabouts = certain_among(stretch.places, cover) else continue
    starts.push(Sighting.at(stretch.span.start, whereabouts))
    ends.push(Sighting.at(stretch.span.end, whereabouts))
  }

  // The sort is stable, so at any one moment a stretch ends, then fixes come, then a stretch
  // starts.
  reported = fixes.map(fix => Sighting.of(fix))
  (ends + reported + starts).sorted_by(sighting => sighting.time)
}

fn certain_among(possible: [Place], cover: Cover) -> Whereabouts? {
  if possible is [only] { return :place(only) }
  if possible.all(place => cover.is_outer(place)) { return :outer_waters }
  if possible.any(place => cover.is_outer(place)) { none } else { :covered_waters }
}
