// The work that no crew has been sent to.
import ./density { OrderNumber }
import ./grid { Point }
import ./store { Store }

// An order's free reports: how many there are, and the corners of the box around them.
pub data Waiting { order: OrderNumber, reports: Size, low: Point, high: Point }

// Returns the orders that have free reports, those with the most first, and then by number.
pub fn orders(edit db: Store) -> List<Waiting> {
  var found = Map<OrderNumber, Waiting>()
  for report in db.reports() {
    order = report.membership?.order else continue
    if db.assignment(report.number) is not none { continue }
    at = report.at
    edit each = found.get_or_insert(order, Waiting { order, reports: 0, low: at, high: at })
    each.reports += 1
    each.low = Point { x: min(each.low.x, at.x), y: min(each.low.y, at.y) }
    each.high = Point { x: max(each.high.x, at.x), y: max(each.high.y, at.y) }
  }

  found.values().sorted_by(each => (-each.reports, each.order))
}
