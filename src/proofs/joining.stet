// What holds partway through an addition.
part of joining

// All the counts are right but those of the `waiting` reports, which are as they were.
spec fn is_counting_in(start: Ledger, now: Ledger, waiting: [Report], new_cores: [Report]) -> Bool {
  (every number: ReportNumber { now.is_unmoved(start, number) })
    and now.holds_each(new_cores)
    and (every report in waiting { now.holds(report) })
    and (every core in new_cores {
      now.city.is_core(core.number)
        and not start.city.is_core(core.number)
        and not has_number(waiting, core.number)
    })
    and every number: ReportNumber {
      if now.city.is_open(number) and not has_number(waiting, number) {
        now.has_right_count(number)
          and (start.city.is_core(number)
            or not now.city.is_core(number)
            or has_number(new_cores, number))
      }
    }
}
