// What one boat's reports show. Each command prints a part of this.
import ./chart { Chart }
import ./clock { Span }
import ./crossings { Crossing }
import ./fleet { Boat }
import ./overdue { Lapse }
import ./statement { Hours, Statement }
import ./timeline { Timeline }
import ./track { Track }
import ./voyages { Voyage }

pub type History {
  pub readonly boat: read Boat,
  pub readonly chart: read Chart,
  pub readonly track: Track,
  pub readonly timeline: Timeline,
}

pub fn History.new(boat: Boat, chart: Chart) -> History {
  screened = track.of(boat, chart)
  line = timeline.of(screened, boat.top_speed, chart)
  History { boat, chart, track: screened, timeline: line }
}

pub fn History.hours(self, span: Span) -> Hours { Hours(@timeline, span, @boat.cover) }

pub fn History.voyages(self) -> List<Voyage> { voyages.of(@track.fixes, @timeline) }

pub fn History.crossings(self) -> List<Crossing> {
  crossings.of(@track.fixes, @timeline, @boat.cover)
}

pub fn History.lapses(self) -> List<Lapse> {
  duty = @chart.duty else return []
  overdue.of(@track, @boat.excuses, @timeline, duty, @chart)
}

pub fn History.statement(self, period: Span) -> Statement {
  // Finding the voyages takes time, and only a top-up needs them.
  trips = if @chart.least_voyage_minutes is none { [] } else { @voyages() }
  statement.of(@timeline, period, @boat.cover, @chart, @lapses(), trips)
}
