// Why a lapse's charged minutes are its chargeable span, less those that are excused.
part of overdue

proof fn counts_chargeable(lapse: Lapse, period: Span, chargeable: Span) {
  require period.start <= chargeable.start, chargeable.end <= period.end
  require every minute in period.start..period.end {
    lapse.is_charged(minute) == (chargeable.has(minute) and not lapse.excused.has(minute))
  }

  claim lapse.charged_in(period)
    == chargeable.end
      - chargeable.start
      - range_list(chargeable.start, chargeable.end).count(minute => lapse.excused.has(minute))

  range_list_join(period.start, chargeable.start, period.end)
  range_list_join(chargeable.start, chargeable.end, period.end)
  prove range_list(period.start, chargeable.start).count(minute => lapse.is_charged(minute)) == 0
  prove range_list(chargeable.end, period.end).count(minute => lapse.is_charged(minute)) == 0
}
