// The mutual's chart: its harbors, its zones and their rates.
import json { Json }
import ./geometry { Coordinate, Edge, Group, Outline, Point }
import ./overlay

pub type Kroner = Decimal(2)

// At the highest rate, any charge still fits in a statement's amounts.
pub type Rate = Kroner where 0 <= it <= 1_000_000

// Every point of the grid is in exactly one place. The numbers are positions in the chart's lists.
pub type Place = harbor(Size) | zone(Size) | open_sea

pub data Harbor { name: Text, outline: Outline }
pub data Zone { name: Text, outline: Outline, hour_rate: Rate }
pub data Tariff { day_rate: Rate, outer_hour_rate: Rate }

// How often a boat has to report while it's at sea, and what it pays for being overdue.
pub data Duty { report_minutes: DutyMinutes, hour_rate: Rate, max_charged_minutes: DutyMinutes }
pub type DutyMinutes = Int where it > 0

pub type VoyageMinutes = Int where it > 0

// A straight part of the boundary between two places. `start` and `end` are shares of the edge's
// length, and `inside` is the place whose outline it's on.
pub data Border { edge: Edge, start: F64, end: F64, inside: Place, outside: Place }

// With no harbor to be in, even a boat that never reported would certainly be at sea.
pub type Harbors = List<Harbor> where it.size > 0

pub type Chart {
  pub readonly harbors: Harbors,
  pub readonly zones: List<Zone>,
  pub readonly tariff: Tariff,
  pub readonly duty: Duty?,

  // A voyage with fewer certain minutes at sea than this is topped up by the difference.
  pub readonly least_voyage_minutes: VoyageMinutes?,

  // Between two reports from one harbor that are no further apart than this, a boat is taken to
  // have stayed there.
  pub readonly trusted_harbor_minutes: Size,
  pub readonly borders: List<Group<Border>> = [],
}

pub data ChartError { message: Text }

const open_sea_name = "Open sea"

data ChartFile {
  day_rate: Rate,
  outer_hour_rate: Rate,
  trusted_harbor_minutes: Size = 0,
  duty: Duty?,
  least_voyage_minutes: VoyageMinutes?,
  harbors: List<HarborEntry>,
  zones: List<ZoneEntry>,
}

data HarborEntry { name: Name, outline: List<(Coordinate, Coordinate)> }
data ZoneEntry { name: Name, outline: List<(Coordinate, Coordinate)>, hour_rate: Rate = 0 }

// The list of boats separates zones with semicolons, and trims their names.
type Name = Text
  where not it.is_empty() and it == it.trim() and not it.has(';'),
    "can't be blank, have a semicolon, or start or end with a space"

ChartFile is Json

pub fn parse(source: [u8]) -> Chart {
  file = json.decode_strict<ChartFile>(source) catch e { fail ChartError { message: "{e}" } }
  if file.harbors.is_empty() { fail ChartError { message: "it needs at least one harbor" } }

  var chart = Chart {
    harbors: file.harbors.map(entry => {
      Harbor { name: entry.name, outline: outline_of(entry.name, entry.outline) }
    }),
    zones: file.zones.map(entry => {
      outline = outline_of(entry.name, entry.outline)
      Zone { name: entry.name, outline, hour_rate: entry.hour_rate }
    }),
    tariff: Tariff { day_rate: file.day_rate, outer_hour_rate: file.outer_hour_rate },
    duty: file.duty,
    least_voyage_minutes: file.least_voyage_minutes,
    trusted_harbor_minutes: file.trusted_harbor_minutes,
  }

  var names = Set<Text>()
  for place in chart.places() {
    name = chart.name_of(place)
    if names.has(name) { fail ChartError { message: "two places are called {name}" } }
    names.add(name)
  }

  borders = chart.trace_borders()
  for index, zone in chart.zones {
    if not borders.any(border => [border.inside, border.outside].has(:zone(index))) {
      fail ChartError { message: "{zone.name} is hidden by harbors, or by zones listed before it" }
    }
  }

  chart.borders = geometry.grouped(borders, border => border.edge.bounds())
  chart
}

fn outline_of(name: Str, corners: [(Coordinate, Coordinate)]) -> Outline {
  Outline.new(corners.map(((x, y)) => Point { x, y })) catch e {
    problem = match e {
      :too_few_corners => "needs at least three corners"
      :touches_itself(near) => "touches itself, on an edge at [{near.x}, {near.y}]"
    }

    fail ChartError { message: "the outline of {name} {problem}" }
  }
}

// Fails if two harbors overlap, since a move between two berths of one could then be a voyage.
fn Chart.trace_borders(self) -> List<Border> {
  places = @places()
  outlines = @harbors.map(harbor => harbor.outline) + @zones.map(zone => zone.outline)
  var borders = List<Border>()
  for index, outline in outlines {
    for edge in outline.edges {
      for piece in overlay.pieces(edge, outlines) {
        (within, beyond) = if piece.left.has(index) {
          (piece.left, piece.right)
        } else {
          (piece.right, piece.left)
        }

        if within is [first, second, ..] and second < @harbors.size {
          fail ChartError { message: "{@harbors[first].name} overlaps {@harbors[second].name}" }
        }

        // Where an earlier outline is on either side, any border here is that outline's.
        neighbor = beyond.first() else outlines.size
        if within[0] < index or neighbor < index { continue }
        (inside, outside) = (places[index], places[neighbor])
        borders.push(Border { edge, start: piece.start, end: piece.end, inside, outside })
      }
    }
  }

  borders
}

// Where outlines overlap, the place that's earlier in this list wins.
pub fn Chart.places(self) -> List<Place> {
  var places = List<Place>()
  for index in 0..@harbors.size { places.push(:harbor(index)) }
  for index in 0..@zones.size { places.push(:zone(index)) }
  places.push(:open_sea)
  places
}

pub fn Chart.place_at(self, point: Point) -> Place {
  if @harbors.find_where(harbor => harbor.outline.contains(point)) is some(index) {
    return :harbor(index)
  }

  @waters_at(point)
}

// The place of a point that's in no harbor.
pub fn Chart.waters_at(self, point: Point) -> Place {
  if @zones.find_where(zone => zone.outline.contains(point)) is some(index) { return :zone(index) }
  :open_sea
}

// There are several for a point on an outline that harbors share.
pub fn Chart.harbors_at(self, point: Point) -> List<Place> {
  claim every place: Place {
    result.has(place)
      == (place is :harbor(index)
        and index < @harbors.size
        and @harbors[index].outline.contains(point))
  }

  claim if result.first() is some(first) { first == @place_at(point) }

  var found = List<Place>()
  for index, harbor in @harbors {
    if harbor.outline.contains(point) { found.push(:harbor(index)) }
  }

  found
}

pub fn Chart.name_of(self, place: Place) -> Str {
  match place {
    :harbor(index) => @harbors[index].name
    :zone(index) => @zones[index].name
    :open_sea => open_sea_name
  }
}
