// What holds partway through a closure.
part of dividing

// The closed report and the lost cores belong to nothing, and no other report has moved.
spec fn has_dropped(start: Ledger, now: Ledger, closed: Int, lost_cores: [Report]) -> Bool {
  every number: ReportNumber {
    if number == closed or has_number(lost_cores, number) {
      not now.memberships.has(number)
    } else {
      now.is_unmoved(start, number)
    }
  }
}

// All the counts are right but those of the `waiting` reports, which are as they were.
spec fn is_counting_out(
  start: Ledger,
  now: Ledger,
  waiting: [Report],
  lost_cores: [Report],
) -> Bool {
  start.holds_each(lost_cores)
    and (every report in waiting { now.holds(report) })
    and (every core in lost_cores {
      start.city.is_core(core.number)
        and not now.city.is_core(core.number)
        and not has_number(waiting, core.number)
    })
    and every number: ReportNumber {
      if not has_number(waiting, number) {
        (now.has_right_count(number) or not now.city.is_open(number))
          and (now.city.is_core(number)
            or not start.city.is_core(number)
            or has_number(lost_cores, number))
      }
    }
}
