// The places that a boat could have been in, for every minute of the calendar.
part proofs/timeline

import ./chart { Chart, Place }
import ./clock { Minute, Span, end_minute, first_minute }
import ./fleet { TopSpeed }
import ./reach { Chance, is_possible }
import ./track { Silence, Track }

// A boat is always somewhere. With no places, anything at all would count as certain.
pub type Places = List<Place> where it.size > 0

// A run of minutes in each of which the boat could have been in the same places.
pub data Stretch { span: Span, places: Places }

pub spec fn Stretch.has_no_repeats(self) -> Bool {
  opaque
  @places.all_distinct(place => place)
}

pub type Timeline { pub readonly stretches: List<Stretch> }
  // The stretches cover the calendar, with no gap and no overlap.
  claim @stretches.size > 0
  claim every stretch in @stretches { stretch.span.start < stretch.span.end }
  claim @stretches[0].span.start == first_minute
  claim @stretches[@stretches.size - 1].span.end == end_minute
  claim every at in 1..@stretches.size { @stretches[at - 1].span.end == @stretches[at].span.start }

  claim every stretch in @stretches { stretch.has_no_repeats() }

// The places that the boat could have been in during one minute.
pub spec fn Timeline.places_at(self, minute: Int) -> [Place] {
  at = @stretches.find_where(stretch => stretch.span.has(minute)) else return []
  @stretches[at].places
}

// The last silence, at `fixes.size`, has no fix after it.
pub spec fn silence_before(at: Int, boat_track: Track) -> Silence {
  Silence {
    from: boat_track.fixes.get(at - 1),
    to: boat_track.fixes.get(at),
    has_clash: boat_track.has_clash.get(at) == true,
  }
}

pub spec fn gives_chance(
  at: Int,
  boat_track: Track,
  top_speed: TopSpeed,
  chart: Chart,
  place: Place,
  minute: Int,
) -> Bool {
  opaque
  silence = silence_before(at, boat_track)
  reach.chances(silence, top_speed, chart) returns _
    and is_possible(reach.chances(silence, top_speed, chart), place, minute)
}

pub fn of(boat_track: Track, top_speed: TopSpeed, chart: Chart) -> Timeline {
  // Each minute has the place of every chance that it's in, from any silence, and no other place.
  claim every minute in first_minute..end_minute {
    every place: Place {
      result.places_at(minute).has(place) == any at in 0..=boat_track.fixes.size {
        gives_chance(at, boat_track, top_speed, chart, place, minute)
      }
    }
  }

  var chances = List<Chance>()
  for at in 0..boat_track.fixes.size + 1 {
    // The chances so far are those of the earlier silences.
    invariant are_all_chances(chances, at, boat_track, top_speed, chart)

    silence = boat_track.silence_before(at)
    prove identical(silence, silence_before(at, boat_track))
    added = reach.chances(silence, top_speed, chart)
    proof one_more_silence(chances, added, at, boat_track, top_speed, chart)
    chances.append(added)
  }

  from_chances(chances)
}

data Event { minute: Minute, place: Place, is_start: Bool }

fn from_chances(chances: [Chance]) -> Timeline {
  // Each minute has the place of every chance that it's in, and no other.
  claim every minute in first_minute..end_minute {
    every place: Place {
      result.places_at(minute).has(place) == is_possible(chances, place, minute)
    }
  }

  // The sort is stable, so starts stay ahead of ends, and chances that meet make one stretch.
  var events = chances.map(it => Event { minute: it.span.start, place: it.place, is_start: true })
    + chances.map(it => Event { minute: it.span.end, place: it.place, is_start: false })
  spec unsorted = events
  events.sort_by_int(event => event.minute)
  prove tallies(events, chances) by { events_tally(unsorted, events, chances) }

  var stretches = List<Stretch>(), start: Minute = first_minute
  var open_chances = Map<Place, Int>()
  proof between_events(events, 0, open_chances.keys(), chances)
  for at, event in events {
    invariant every place: Place { (open_chances.get(place) else 0) == net(events[..at], place) }
    invariant every place: Place { open_chances.get(place) != 0 }
    invariant every stretch in stretches {
      is_right(stretch.places, stretch.span.start, stretch.span.end, chances)
    }

    invariant every stretch in stretches { stretch.has_no_repeats() }
    invariant start <= next_minute(events, at)
    invariant is_right(open_chances.keys(), start, next_minute(events, at), chances)

    if event.minute == end_minute { break }
    spec was_open = open_chances.keys()
    before = open_chances.get(event.place) else 0
    after = if event.is_start { before + 1 } else { before - 1 }
    if (before == 0 or after == 0) and start < event.minute {
      stretches.push(Stretch {
        span: Span { start, end: event.minute },
        places: open_chances.keys(),
      })

      start = event.minute
    }

    if after == 0 {
      _ = open_chances.swap_remove(event.place)
    } else {
      open_chances[event.place] = after
    }

    prove every place: Place {
      (open_chances.get(place) else 0) == net(events[..at + 1], place)
    }

    prove every place: Place {
      open_chances.keys().has(place) == (net(events[..at + 1], place) != 0)
    }

    prove is_right(open_chances.keys(), event.minute, next_minute(events, at + 1), chances) by {
      between_events(events, at + 1, open_chances.keys(), chances)
    }

    prove if before != 0 and after != 0 {
      every place: Place { open_chances.keys().has(place) == was_open.has(place) }
    }
  }

  stretches.push(Stretch { span: Span { start, end: end_minute }, places: open_chances.keys() })
  timeline = Timeline { stretches }
  proof is_right_throughout(timeline, chances)
  timeline
}

pub spec fn Timeline.is_cut_into(self, parts: [Stretch], start: Int, end: Int) -> Bool {
  (parts.first()?.span.start else end) == start
    and (parts.last()?.span.end else start) == end
    and every at in 1..parts.size { parts[at - 1].span.end == parts[at].span.start }
    and every part in parts {
      every minute in part.span.start..part.span.end { @places_at(minute) == part.places }
    }
}

// Returns the stretches that overlap `period`, cut to fit it.
pub fn Timeline.during(self, period: Span) -> List<Stretch> {
  claim result.sum(stretch => stretch.span.minutes()) == period.minutes()
  claim every part in result {
    period.start <= part.span.start < part.span.end <= period.end and any whole in @stretches {
      whole.places == part.places
        and whole.span.start <= part.span.start
        and part.span.end <= whole.span.end
    }
  }

  claim every part in result { part.has_no_repeats() }

  // The parts follow each other through the period, and each has its own minutes' places.
  claim @is_cut_into(result, period.start, period.end)

  var found = List<Stretch>(), start = period.start
  var at = @stretches.partition_point(stretch => stretch.span.end <= period.start)
  while start < period.end {
    invariant @is_cut_into(found, period.start, start)

    proof has_stretch_places(self, at)
    end = min(@stretches[at].span.end, period.end)
    found.push(Stretch { span: Span { start, end }, places: @stretches[at].places })
    start = end
    at += 1
  }

  found
}
