// Works out where a boat could have been while it was silent.
//
// At any moment, the boat is within a circle around its last report, and within another around its
// next one. The overlap of the two is all in one piece. While it touches a border, the boat may be
// on either side of it. While it touches none, it lies in a single place, which is the one that a
// straight course at an even speed is in.
//
// The circles grow from the earliest time that the last report can have been sent, and shrink until
// the latest for the next one. The silence itself runs between their written times.
import ./chart { Border, Chart, Place }
import ./clock { Minute, Span, end_minute, first_minute, micros_a_minute }
import ./fleet { Report, TopSpeed }
import ./geometry { Bounds, Edge, Group, Point }
import ./track { Fix, Silence }

// Each circle is made this much wider, so that rounding can only turn a certainty into a
// possibility. It covers the rounding of the reports, of the straight course and of floats.
const margin_metres = track.rounding_metres + 1.0

// The boat could have been in this place at some point in each of these minutes.
pub data Chance { place: Place, span: Span }

pub spec fn is_possible(chances: [Chance], place: Place, minute: Int) -> Bool {
  any chance in chances { chance.place == place and chance.span.has(minute) }
}

spec fn is_trusted(silence: Silence, chart: Chart) -> Bool {
  silence.from is some(from)
    and silence.to is some(to)
    and track.share_a_harbor(from, to)
    and not silence.has_clash
    and to.report.time - from.report.time <= chart.trusted_harbor_minutes * micros_a_minute
}

spec fn covers(chances: [Chance], span: Span) -> Bool {
  every minute in span.start..span.end {
    any chance in chances { chance.span.has(minute) }
  }
}

spec fn has_span(chances: [Chance], place: Place, span: Span) -> Bool {
  every minute in span.start..span.end { is_possible(chances, place, minute) }
}

spec fn has_border(chances: [Chance], border: Border, silence: Silence, speed: F64) -> Bool {
  if minutes_at_border(border, silence, speed) returns some(span) {
    has_span(chances, border.inside, span) and has_span(chances, border.outside, span)
  }
}

spec fn has_borders(
  chances: [Chance],
  groups: [Group<Border>],
  silence: Silence,
  speed: F64,
) -> Bool {
  opaque
  every group in groups {
    if is_out_of_reach(group.bounds, silence, speed) returns false {
      every border in group.items { has_border(chances, border, silence, speed) }
    }
  }
}

proof fn keeps_borders(
  chances: [Chance],
  added: [Chance],
  silence: Silence,
  speed: F64,
  chart: Chart,
) {
  require has_borders(chances, chart.borders, silence, speed)
  claim has_borders(chances + added, chart.borders, silence, speed)
}

pub fn chances(silence: Silence, top_speed: TopSpeed, chart: Chart) -> List<Chance> {
  // A boat that's back in the same harbor may have been there all along.
  claim if silence.from is some(from) and silence.to is some(to) {
    every place in from.harbors {
      if to.harbors.has(place) { result.has(Chance { place, span: silence.span() }) }
    }
  }

  // Each minute of the silence is in at least one of the chances.
  claim covers(result, silence.span())

  // Unless the silence is trusted, both sides of a border are possible while it's within reach.
  claim is_trusted(silence, chart)
    or has_borders(result, chart.borders, silence, track.metres_a_second(top_speed))

  speed = track.metres_a_second(top_speed)
  (some(from), some(to)) =
    (silence.from, silence.to) else return chances_by_speed(silence, speed, chart)

  // These are added whatever the speed says. In a harbor that bends around a headland, a quick move
  // could otherwise seem to have cut across the waters outside.
  span = silence.span()
  stays = track.common_harbors(from.harbors, to.harbors).map(place => Chance { place, span })
  started_minutes = (to.report.time - from.report.time).ceil_div(micros_a_minute)
  is_short = started_minutes <= chart.trusted_harbor_minutes
  if not stays.is_empty() and is_short and not silence.has_clash { return stays }
  by_speed = chances_by_speed(silence, speed, chart)

  // Without this step, the proof needs a long search.
  proof keeps_borders(by_speed, stays, silence, speed, chart)
  by_speed + stays
}

fn chances_by_speed(silence: Silence, speed: F64, chart: Chart) -> List<Chance> {
  claim has_borders(result, chart.borders, silence, speed)
  claim covers(result, silence.span())

  var found = List<Chance>()
  for done, group in chart.borders {
    if is_out_of_reach(group.bounds, silence, speed) { continue }
    for at, border in group.items {
      invariant every earlier in group.items[..at] { has_border(found, earlier, silence, speed) }
      invariant has_borders(found, chart.borders[..done], silence, speed)

      span = minutes_at_border(border, silence, speed) else continue
      add_chance(edit found, Chance { place: border.inside, span })
      add_chance(edit found, Chance { place: border.outside, span })
    }
  }

  // This, and the step that keeps it true below, spare the proof a long search.
  prove has_borders(found, chart.borders, silence, speed)
  gaps = uncovered(silence.span(), found.map(chance => chance.span))
  for span in gaps {
    place = match (silence.from, silence.to) {
      (some(from), some(to)) => place_on_course(from, to, span, chart)
      (some(only), none) | (none, some(only)) => only.place
      (none, none) => panic("with no fix, a harbor's border is always within reach")
    }

    proof keeps_borders(found, [Chance { place, span }], silence, speed, chart)
    found.push(Chance { place, span })
  }

  found
}

// The length of the longest course that the boat had time for.
fn max_metres(from: Fix, to: Fix, speed: F64) -> F64 {
  speed * clock.seconds(to.report.latest() - from.report.earliest()) + 2.0 * margin_metres
}

fn is_out_of_reach(bounds: Bounds, silence: Silence, speed: F64) -> Bool {
  (some(from), some(to)) = (silence.from, silence.to) else return false
  bounds.metres_to(from.report.position) + bounds.metres_to(to.report.position)
    > max_metres(from, to, speed)
}

// Neighboring borders mostly part the same two places at about the same time, so joining a chance
// to one of the last two saves keeping thousands for each long silence.
fn add_chance(edit chances: List<Chance>, added: Chance) {
  // Joining loses no minute, and adds none.
  claim every minute in first_minute..end_minute {
    every place: Place {
      is_possible(chances, place, minute)
        == (is_possible(old chances, place, minute)
          or (place == added.place and added.span.has(minute)))
    }
  }

  for edit known in chances[max(chances.size - 2, 0)..] {
    if known.place == added.place
        and known.span.start <= added.span.end
        and added.span.start <= known.span.end {
      known.span = Span {
        start: min(known.span.start, added.span.start),
        end: max(known.span.end, added.span.end),
      }

      return
    }
  }

  chances.push(added)
}

fn uncovered(whole: Span, take parts: List<Span>) -> List<Span> {
  claim every minute in whole.start..whole.end {
    (any part in old parts { part.has(minute) }) or any gap in result { gap.has(minute) }
  }

  parts.sort_by_int(part => part.start)
  var gaps = List<Span>(), start = whole.start
  for part in parts {
    invariant every minute in whole.start..start {
      (any other in parts { other.has(minute) }) or any gap in gaps { gap.has(minute) }
    }

    if start < part.start { gaps.push(Span { start, end: part.start }) }
    start = max(start, part.end)
  }

  if start < whole.end { gaps.push(Span { start, end: whole.end }) }
  gaps
}

// Returns the place that the straight course is in during `span`, when no border is within reach.
fn place_on_course(from: Fix, to: Fix, span: Span, chart: Chart) -> Place {
  (earliest, latest) = (from.report.earliest(), to.report.latest())
  if span.start * micros_a_minute <= earliest { return from.place }
  if span.end * micros_a_minute >= latest { return to.place }

  (start, end) = (from.report.position, to.report.position)
  share = F64(span.start * micros_a_minute - earliest) / F64(latest - earliest)
  east = (F64(end.x - start.x) * share).round().to_int() else panic("it's within the grid")
  north = (F64(end.y - start.y) * share).round().to_int() else panic("it's within the grid")
  chart.place_at(Point { x: start.x + east, y: start.y + north })
}

// A position, in metres along an edge from its start, and in metres away from its line.
data Offset { along: F64, away: F64 }

fn Offset.new(point: Point, edge: Edge, length: F64) -> Offset {
  along = (point.x - edge.from.x) * (edge.to.x - edge.from.x)
    + (point.y - edge.from.y) * (edge.to.y - edge.from.y)
  Offset { along: F64(along) / length, away: F64(edge.side_of(point).abs()) / length }
}

// A spot is a position on the edge, in metres from its start.
fn Offset.metres_to(self, spot: F64) -> F64 {
  ((spot - @along) * (spot - @along) + @away * @away).sqrt()
}

// Returns the minutes in which the boat could have touched the border.
fn minutes_at_border(border: Border, silence: Silence, speed: F64) -> Span? {
  (metres_after, metres_before) = try metres_from_fixes(border, silence, speed)
  var span = silence.span()
  if silence.from is some(from) {
    earliest = clock.seconds(from.report.earliest()) + (metres_after - margin_metres) / speed
    span.start = (earliest / 60.0).floor().to_int_clamped(span.start, span.end)
  }

  if silence.to is some(to) {
    latest = clock.seconds(to.report.latest()) - (metres_before - margin_metres) / speed
    span.end = (latest / 60.0).ceil().to_int_clamped(span.start, span.end)
  }

  if span.start < span.end { span } else { none }
}

// Of the spots on the border that the boat had time to visit, returns how far the nearest is from
// the first fix, and how far the nearest is from the second. It's none if there's no such spot.
fn metres_from_fixes(border: Border, silence: Silence, speed: F64) -> (F64, F64)? {
  length = border.edge.from.metres_to(border.edge.to)
  (low, high) = (border.start * length, border.end * length)
  match (silence.from, silence.to) {
    (none, none) => (0.0, 0.0)
    (some(only), none) | (none, some(only)) => {
      offset = Offset(only.report.position, border.edge, length)
      metres = offset.metres_to(offset.along.clamp(low, high))
      (metres, metres)
    }
    (some(from), some(to)) => {
      detour = Detour {
        from: Offset(from.report.position, border.edge, length),
        to: Offset(to.report.position, border.edge, length),
        max_metres: max_metres(from, to, speed),
      }

      easiest = detour.easiest_spot().clamp(low, high)
      if not detour.can_visit(easiest) { return none }
      first = detour.spot_toward(detour.from.along.clamp(low, high), easiest)
      last = detour.spot_toward(detour.to.along.clamp(low, high), easiest)
      (detour.from.metres_to(first), detour.to.metres_to(last))
    }
  }
}

// A course from one fix to the next, by way of a spot on an edge's line. It gets longer the farther
// that spot is from the easiest one, so the spots that the boat can visit are all in a row.
data Detour { from: Offset, to: Offset, max_metres: F64 }

fn Detour.can_visit(self, spot: F64) -> Bool {
  @from.metres_to(spot) + @to.metres_to(spot) <= @max_metres
}

// The shortest course meets the line where a ray of light would be reflected.
fn Detour.easiest_spot(self) -> F64 {
  away = @from.away + @to.away
  if away == 0.0 {
    @from.along
  } else {
    @from.along + (@to.along - @from.along) * @from.away / away
  }
}

// Returns the spot nearest to `wanted` that the boat can visit, erring toward `wanted`.
fn Detour.spot_toward(self, wanted: F64, easiest: F64) -> F64 {
  if @can_visit(wanted) { return wanted }

  var reached = easiest, missed = wanted
  while (reached - missed).abs() > 0.1 {
    middle = (reached + missed) / 2.0
    if @can_visit(middle) { reached = middle } else { missed = middle }
  }

  missed
}
