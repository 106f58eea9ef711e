// Adds up a boat's time over a period, and what it's charged for that.
part hours, top_up, promises, proofs/statement

import ./chart { Chart, Place, Rate, VoyageMinutes, Zone }
import ./clock { Span, micros_a_minute, minutes_a_day }
import ./fleet { Cover, TopSpeed }
import ./overdue { Lapse }
import ./reach { Chance }
import ./timeline { Stretch, Timeline }
import ./track { Track }
import ./voyages { Voyage }

// An amount in øre. A chart's least time for a voyage has no limit, so a Kroner may not hold a
// charge. This holds the longest top-up at the highest rate, for a voyage in each minute of the
// calendar.
pub type Ore = i128

pub data Charge { minutes: i128, rate: Rate, amount: Ore }

// A zone's line on a statement.
pub data ZoneLine { presence: Presence, charge: Charge }

pub type Statement {
  pub readonly period: Span,
  pub readonly hours: Hours,
  pub readonly zones: List<ZoneLine>,  // These are in the chart's order.
  pub readonly open_sea: Presence,
  pub readonly sea_charge: Charge,
  pub readonly top_up_charge: Charge?,  // It's none if the chart has no least time for a voyage.
  pub readonly outer_charge: Charge,
  pub readonly overdue_charge: Charge?,  // It's none if the chart has no duty.
}
  claim @hours.harbor_minutes + @hours.sea_minutes + @hours.unknown_minutes
    == @period.end - @period.start

pub fn of(
  timeline: Timeline,
  period: Span,
  cover: Cover,
  chart: Chart,
  lapses: [Lapse],
  trips: [Voyage],
) -> Statement {
  // Each figure counts single minutes of the timeline, and each charge is for the certain ones.
  claim result.period == period and result.zones.size == chart.zones.size
  claim are_hours(result.hours, timeline, period, cover)
  claim is_presence(result.open_sea, timeline, period, :only(:open_sea))
  claim is_charge(result.sea_charge, result.hours.sea_minutes, chart.tariff.day_rate, 24 * 60)
  claim is_charge(
    result.outer_charge,
    result.hours.outer_waters.certain,
    chart.tariff.outer_hour_rate,
    60,
  )
  claim every index, line in result.zones {
    is_presence(line.presence, timeline, period, :only(:zone(index)))
      and is_charge(line.charge, line.presence.certain, chart.zones[index].hour_rate, 60)
  }

  claim match (chart.duty, result.overdue_charge) {
    (some(duty), some(shown)) =>
      is_charge(shown, lapses.sum(lapse => lapse.charged_in(period)), duty.hour_rate, 60)
    (none, none) => true
    else => false
  }

  claim match (chart.least_voyage_minutes, result.top_up_charge) {
    (some(least), some(shown)) =>
      is_charge(shown, top_ups_in(trips, timeline, period, least), chart.tariff.day_rate, 24 * 60)
    (none, none) => true
    else => false
  }

  stretches = timeline.during(period)
  proof counts_waters(timeline, stretches, period)
  hours = add_up(stretches, cover)
  open_sea = presence(stretches, place => place is :open_sea)
  prove open_sea.certain == certain_in(stretches, :only(:open_sea))
  prove open_sea.possible == possible_in(stretches, :only(:open_sea))
  Statement {
    period,
    hours,
    zones: zone_lines(stretches, chart.zones),
    open_sea,
    sea_charge: charge(hours.sea_minutes, chart.tariff.day_rate, minutes_a_day),
    top_up_charge: chart.least_voyage_minutes.map(least => {
      charge(top_up_minutes(trips, timeline, period, least), chart.tariff.day_rate, minutes_a_day)
    }),
    outer_charge: charge(hours.outer_waters.certain, chart.tariff.outer_hour_rate, 60),
    overdue_charge: chart.duty.map(duty => {
      charge(overdue.charged_minutes(lapses, period), duty.hour_rate, 60)
    }),
  }
}

spec fn is_charge(shown: Charge, minutes: Int, rate: Rate, minutes_per_unit: Int) -> Bool {
  shown.minutes == minutes
    and shown.rate == rate
    and minutes_per_unit > 0
    and shown.amount == rate.units * minutes / minutes_per_unit
}

// This makes one pass for all the zones, since a chart may have thousands.
fn zone_lines(stretches: [Stretch], zones: [Zone]) -> List<ZoneLine> {
  proved require every stretch in stretches { stretch.has_no_repeats() }
  claim result.size == zones.size
  claim every index, line in result {
    is_tally(line.presence, stretches, index)
      and is_charge(line.charge, line.presence.certain, zones[index].hour_rate, 60)
  }

  var tallies = List.filled(zones.size, Presence { certain: 0, possible: 0 })
  for done, stretch in stretches {
    invariant every index, tally in tallies { is_tally(tally, stretches[..done], index) }

    add_stretch(edit tallies, stretch)
  }

  List.filled_by(zones.size, index => {
    in_zone = tallies[index]
    ZoneLine { presence: in_zone, charge: charge(in_zone.certain, zones[index].hour_rate, 60) }
  })
}

fn add_stretch(edit tallies: [Presence], stretch: Stretch) {
  proved require stretch.has_no_repeats()
  claim every index, tally in tallies {
    tally.certain == (old tallies)[index].certain + certain_in([stretch], :only(:zone(index)))
      and tally.possible
        == (old tallies)[index].possible + possible_in([stretch], :only(:zone(index)))
  }

  minutes = stretch.span.minutes()
  for done, place in stretch.places {
    invariant every index, tally in tallies {
      tally.certain == (old tallies)[index].certain
        and tally.possible
          == (old tallies)[index].possible
            + if stretch.places[..done].has(:zone(index)) { minutes } else { 0 }
    }

    if place is :zone(index) { tallies[index].possible += minutes }
  }

  if stretch.places is [:zone(index)] { tallies[index].certain += minutes }
}

// Rounding is in the member's favor.
fn charge(minutes: i128, rate: Rate, minutes_per_unit: Int) -> Charge {
  require minutes_per_unit > 0
  claim is_charge(result, minutes, rate, minutes_per_unit)

  Charge { minutes, rate, amount: i128(rate.units) * minutes / minutes_per_unit }
}

pub fn Statement.total(self) -> Ore {
  claim result
    == @sea_charge.amount
      + (@top_up_charge?.amount else 0)
      + @zones.sum(line => line.charge.amount)
      + @outer_charge.amount
      + (@overdue_charge?.amount else 0)

  @sea_charge.amount
    + (@top_up_charge?.amount else 0)
    + @zones.sum(line => line.charge.amount)
    + @outer_charge.amount
    + (@overdue_charge?.amount else 0)
}
