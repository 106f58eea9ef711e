// Why the sweep in `from_chances` neither loses a place nor adds one.
part of timeline

// `places` are just those that have a chance, in each minute from `start` up to `end`.
spec fn is_right(places: [Place], start: Int, end: Int, chances: [Chance]) -> Bool {
  every minute in start..end {
    every place: Place { places.has(place) == is_possible(chances, place, minute) }
  }
}

spec fn change(event: Event, place: Place) -> Int {
  if event.place != place { 0 } else if event.is_start { 1 } else { -1 }
}

// How many more chances of `place` these events start than they end.
spec fn net(events: [Event], place: Place) -> Int { events.sum(event => change(event, place)) }

// The same, for the events up to and including `minute`.
spec fn net_by(events: [Event], place: Place, minute: Int) -> Int {
  events.sum(event => if event.minute <= minute { change(event, place) } else { 0 })
}

spec fn last_minute(events: [Event], at: Int) -> Int {
  events.get(at - 1)?.minute else first_minute
}

spec fn next_minute(events: [Event], at: Int) -> Int { events.get(at)?.minute else end_minute }

spec fn tallies(events: [Event], chances: [Chance]) -> Bool {
  every minute in first_minute..end_minute {
    every place: Place {
      (net_by(events, place, minute) != 0) == is_possible(chances, place, minute)
    }
  }
}

spec fn starts(chances: [Chance]) -> [Event] {
  chances.map(it => Event { minute: it.span.start, place: it.place, is_start: true })
}

spec fn ends(chances: [Chance]) -> [Event] {
  chances.map(it => Event { minute: it.span.end, place: it.place, is_start: false })
}

proof fn net_counts_chances(chances: [Chance], place: Place, minute: Int) {
  claim net_by(starts(chances), place, minute) + net_by(ends(chances), place, minute)
    == chances.count(chance => chance.place == place and chance.span.has(minute))
}

proof fn events_tally(unsorted: [Event], events: [Event], chances: [Chance]) {
  require unsorted == starts(chances) + ends(chances), is_permutation(events, unsorted)
  claim tallies(events, chances)

  prove every minute in first_minute..end_minute {
    every place: Place {
      (net_by(events, place, minute) != 0) == is_possible(chances, place, minute)
    }
  } by {
    net_counts_chances(chances, place, minute)
  }
}

// From one event to the next, the open places are those that the earlier events have left open.
proof fn between_events(events: [Event], at: Int, places: [Place], chances: [Chance]) {
  require 0 <= at <= events.size, tallies(events, chances)
  require events.sorted((a, b) => a.minute < b.minute)
  require every place: Place { places.has(place) == (net(events[..at], place) != 0) }
  claim is_right(places, last_minute(events, at), next_minute(events, at), chances)

  prove every minute in last_minute(events, at)..next_minute(events, at) {
    every place: Place { places.has(place) == is_possible(chances, place, minute) }
  } by {
    prove net_by(events[..at], place, minute) == net(events[..at], place)
  }
}

proof fn some_stretch_has(timeline: Timeline, minute: Int, last: Int) {
  require 0 <= last < timeline.stretches.size
  require first_minute <= minute < timeline.stretches[last].span.end
  claim any stretch in timeline.stretches { stretch.span.has(minute) }
  decreases last

  if minute < timeline.stretches[last].span.start { some_stretch_has(timeline, minute, last - 1) }
}

proof fn is_right_throughout(timeline: Timeline, chances: [Chance]) {
  require every stretch in timeline.stretches {
    is_right(stretch.places, stretch.span.start, stretch.span.end, chances)
  }

  claim every minute in first_minute..end_minute {
    every place: Place {
      timeline.places_at(minute).has(place) == is_possible(chances, place, minute)
    }
  } by {
    some_stretch_has(timeline, minute, timeline.stretches.size - 1)
  }
}

proof fn has_stretch_places(timeline: Timeline, at: Int) {
  require 0 <= at < timeline.stretches.size
  claim every minute in timeline.stretches[at].span.start..timeline.stretches[at].span.end {
    timeline.places_at(minute) == timeline.stretches[at].places
  }

  prove every earlier in 0..at {
    timeline.stretches[earlier].span.end <= timeline.stretches[at].span.start
  }
}

// `chances` say just what the first `count` silences do.
spec fn are_all_chances(
  chances: [Chance],
  count: Int,
  boat_track: Track,
  top_speed: TopSpeed,
  chart: Chart,
) -> Bool {
  opaque
  every minute in first_minute..end_minute {
    every place: Place {
      is_possible(chances, place, minute) == any at in 0..count {
        gives_chance(at, boat_track, top_speed, chart, place, minute)
      }
    }
  }
}

proof fn one_more_silence(
  chances: [Chance],
  added: [Chance],
  at: Int,
  boat_track: Track,
  top_speed: TopSpeed,
  chart: Chart,
) {
  require at >= 0, are_all_chances(chances, at, boat_track, top_speed, chart)
  require every minute in first_minute..end_minute {
    every place: Place {
      gives_chance(at, boat_track, top_speed, chart, place, minute)
        == is_possible(added, place, minute)
    }
  }

  claim are_all_chances(chances + added, at + 1, boat_track, top_speed, chart)
}
