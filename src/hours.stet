// Adds up where a boat was during a period, a voyage or a silence. Nothing here is about money.
part of statement

// Bounds on the minutes that a boat spent in some waters. The possible ones include the certain.
pub data Presence { certain: Int, possible: Int }

pub type Hours {
  pub readonly harbor_minutes: Int,
  pub readonly sea_minutes: Int,
  pub readonly unknown_minutes: Int,
  pub readonly outer_waters: Presence,
}
  claim @harbor_minutes >= 0 and @sea_minutes >= 0 and @unknown_minutes >= 0

pub fn Hours.new(timeline: Timeline, period: Span, cover: Cover) -> Hours {
  claim are_hours(result, timeline, period, cover)

  stretches = timeline.during(period)
  proof counts_waters(timeline, stretches, period)
  add_up(stretches, cover)
}

fn add_up(stretches: [Stretch], cover: Cover) -> Hours {
  claim result.harbor_minutes + result.sea_minutes + result.unknown_minutes
    == stretches.sum(stretch => stretch.span.minutes())
  claim result.harbor_minutes == certain_in(stretches, :harbors)
  claim result.sea_minutes == certain_in(stretches, :sea)
  claim result.outer_waters.certain == certain_in(stretches, :outside(cover))
  claim result.outer_waters.possible == possible_in(stretches, :outside(cover))

  Hours {
    harbor_minutes: minutes_where(stretches, stretch => status(stretch) == :harbor),
    sea_minutes: minutes_where(stretches, stretch => status(stretch) == :sea),
    unknown_minutes: minutes_where(stretches, stretch => status(stretch) == :unknown),
    outer_waters: presence(stretches, place => cover.is_outer(place)),
  }
}

// In an unknown minute, the boat may have been at sea.
pub fn Hours.at_sea(self) -> Presence {
  Presence { certain: @sea_minutes, possible: @sea_minutes + @unknown_minutes }
}

type Status = harbor | sea | unknown

fn status(stretch: Stretch) -> Status {
  if stretch.places.all(place => place is :harbor(_)) { return :harbor }
  if stretch.places.any(place => place is :harbor(_)) { :unknown } else { :sea }
}

fn minutes_where(stretches: [Stretch], is_counted: fn(Stretch) -> Bool) -> Int {
  stretches.sum(stretch => if is_counted(stretch) { stretch.span.minutes() } else { 0 })
}

fn presence(stretches: [Stretch], is_within: fn(Place) -> Bool) -> Presence {
  Presence {
    certain: minutes_where(stretches, stretch => stretch.places.all(is_within)),
    possible: minutes_where(stretches, stretch => stretch.places.any(is_within)),
  }
}

// The parts of the grid that a statement gives hours for.
type Waters = harbors | sea | outside(Cover) | only(Place)

spec fn Waters.has(self, place: Place) -> Bool {
  match self {
    :harbors => place is :harbor(_)
    :sea => place is not :harbor(_)
    :outside(cover) => place is :open_sea or (place is :zone(index) and not cover.zones.has(index))
    :only(one) => place == one
  }
}

spec fn is_certain(places: [Place], waters: Waters) -> Bool {
  every place in places { waters.has(place) }
}

spec fn may_be(places: [Place], waters: Waters) -> Bool {
  any place in places { waters.has(place) }
}

spec fn certain_minutes(timeline: Timeline, period: Span, waters: Waters) -> Int {
  range_list(period.start, period.end)
    .count(minute => is_certain(timeline.places_at(minute), waters))
}

spec fn possible_minutes(timeline: Timeline, period: Span, waters: Waters) -> Int {
  range_list(period.start, period.end).count(minute => may_be(timeline.places_at(minute), waters))
}

spec fn is_presence(shown: Presence, timeline: Timeline, period: Span, waters: Waters) -> Bool {
  shown.certain == certain_minutes(timeline, period, waters)
    and shown.possible == possible_minutes(timeline, period, waters)
}

spec fn are_hours(shown: Hours, timeline: Timeline, period: Span, cover: Cover) -> Bool {
  shown.harbor_minutes + shown.sea_minutes + shown.unknown_minutes == period.end - period.start
    and shown.harbor_minutes == certain_minutes(timeline, period, :harbors)
    and shown.sea_minutes == certain_minutes(timeline, period, :sea)
    and is_presence(shown.outer_waters, timeline, period, :outside(cover))
}
