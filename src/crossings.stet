// Finds the boundary crossings that a boat must have made. It may have made others unseen.
import ./chart { Place }
import ./clock { Span, micros_a_minute }
import ./timeline { Timeline }
import ./track { Fix }

// The boat was in one place at the start of the window, and in the other at its end, to the minute.
// Where the two aren't neighbors, it went through others on the way.
pub data Crossing { from: Place, to: Place, window: Span }

// A moment, in microseconds, at which the boat's place is certain.
data Sighting { time: Int, place: Place }

pub fn of(fixes: [Fix], timeline: Timeline) -> List<Crossing> {
  // Top speed alone can put a boat in a place that it never reported from.
  certain = timeline.stretches.filter(stretch => stretch.places.size == 1)

  // The sort is stable, so at any one moment a stretch ends, then fixes come, then a stretch
  // starts.
  var sightings = certain.map(it => Sighting {
    time: it.span.end * micros_a_minute,
    place: it.places[0],
  })
    + fixes.map(fix => Sighting { time: fix.report.time, place: fix.place })
    + certain.map(it => Sighting { time: it.span.start * micros_a_minute, place: it.places[0] })
  sightings.sort_by_int(sighting => sighting.time)

  var found = List<Crossing>()
  for at in 1..sightings.size {
    (before, after) = (sightings[at - 1], sightings[at])
    if before.place == after.place { continue }
    window = Span {
      start: before.time.floor_div(micros_a_minute),
      end: after.time.ceil_div(micros_a_minute),
    }

    found.push(Crossing { from: before.place, to: after.place, window })
  }

  found
}
