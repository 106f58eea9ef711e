// Adds up a boat's time over a period, and what it's charged for that.
import ./chart { Chart, Kroner, Place, Rate }
import ./clock { Span, minutes_a_day }
import ./fleet { Cover }
import ./timeline { Stretch, Timeline }

// Bounds on the minutes that a boat spent in some waters. The possible ones include the certain.
pub data Presence { certain: Int, possible: Int }

pub data Charge { minutes: Int, rate: Rate, amount: Kroner }

// A zone's line on a statement.
pub data ZoneLine { presence: Presence, charge: Charge }

pub type Statement {
  pub readonly period: Span,
  pub readonly harbor_minutes: Int,
  pub readonly sea_minutes: Int,
  pub readonly unknown_minutes: Int,
  pub readonly zones: List<ZoneLine>,  // These are in the chart's order.
  pub readonly open_sea: Presence,
  pub readonly outer_waters: Presence,
  pub readonly sea_charge: Charge,
  pub readonly outer_charge: Charge,
}
  claim @harbor_minutes >= 0 and @sea_minutes >= 0 and @unknown_minutes >= 0
  claim @harbor_minutes + @sea_minutes + @unknown_minutes == @period.end - @period.start

pub fn of(timeline: Timeline, period: Span, cover: Cover, chart: Chart) -> Statement {
  // Outer waters cost their rate for the minutes in which the boat can't have been anywhere else.
  claim result.outer_charge.amount.units
    == chart.tariff.outer_hour_rate.units * minutes_only_outside(timeline.during(period), cover)
      / 60

  // If at each minute the boat may have been in harbor or in insured waters, it pays nothing for
  // outer waters, nor for any zone that it isn't insured for.
  claim if every stretch in timeline.stretches {
    if stretch.span.start < period.end and period.start < stretch.span.end {
      may_be_covered(stretch, cover)
    }
  } {
    result.outer_charge.amount == 0
      and every index, line in result.zones { cover.zones.has(index) or line.charge.amount == 0 }
  }

  stretches = timeline.during(period)
  sea_minutes = minutes_where(stretches, stretch => status(stretch) == :sea)
  outer_waters = presence(stretches, place => cover.is_outer(place))
  Statement {
    period,
    harbor_minutes: minutes_where(stretches, stretch => status(stretch) == :harbor),
    sea_minutes,
    unknown_minutes: minutes_where(stretches, stretch => status(stretch) == :unknown),
    zones: List.filled_by(
      chart.zones.size,
      index => zone_line(stretches, index, chart.zones[index].hour_rate),
    ),
    open_sea: presence(stretches, place => place is :open_sea),
    outer_waters,
    sea_charge: charge(sea_minutes, chart.tariff.day_rate, minutes_a_day),
    outer_charge: charge(outer_waters.certain, chart.tariff.outer_hour_rate, 60),
  }
}

spec fn may_be_covered(stretch: Stretch, cover: Cover) -> Bool {
  any place in stretch.places {
    place is :harbor(_) or (place is :zone(index) and cover.zones.has(index))
  }
}

spec fn minutes_only_outside(stretches: [Stretch], cover: Cover) -> Int {
  stretches.sum(stretch => if may_be_covered(stretch, cover) {
    0
  } else {
    stretch.span.end - stretch.span.start
  })
}

type Status = harbor | sea | unknown

fn status(stretch: Stretch) -> Status {
  if stretch.places.all(place => place is :harbor(_)) { return :harbor }
  if stretch.places.any(place => place is :harbor(_)) { :unknown } else { :sea }
}

fn minutes_where(stretches: [Stretch], is_counted: fn(Stretch) -> Bool) -> Int {
  stretches.sum(stretch => if is_counted(stretch) { stretch.span.minutes() } else { 0 })
}

fn presence(stretches: [Stretch], is_within: fn(Place) -> Bool) -> Presence {
  Presence {
    certain: minutes_where(stretches, stretch => stretch.places.all(is_within)),
    possible: minutes_where(stretches, stretch => stretch.places.any(is_within)),
  }
}

fn zone_line(stretches: [Stretch], index: Size, hour_rate: Rate) -> ZoneLine {
  in_zone = presence(stretches, place => place == :zone(index))
  ZoneLine { presence: in_zone, charge: charge(in_zone.certain, hour_rate, 60) }
}

// Rounding is in the member's favor.
fn charge(minutes: Int, rate: Rate, minutes_per_unit: Int) -> Charge {
  require minutes_per_unit > 0

  Charge { minutes, rate, amount: (rate * minutes).div(minutes_per_unit, :down) }
}

pub fn Statement.total(self) -> Kroner {
  @sea_charge.amount + @zones.sum(line => line.charge.amount) + @outer_charge.amount
}
