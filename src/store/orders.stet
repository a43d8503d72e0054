// The work orders. Each has a row for as long as it has a report.
part of store

// order | reports, cores
const orders = Tree { root: 3, key_columns: 1, columns: 3 }

// order, report | x, y
const members = Tree { root: 4, key_columns: 2, columns: 4 }

pub data Order { number: OrderNumber, reports: Size = 0, cores: Size = 0 }

fn Store.enter_order(edit self, report: Report) {
  Membership { order: number, core } = report.membership else return
  order = @order(number) else Order { number }
  orders.put(edit @file, [number, order.reports + 1, order.cores + Int(core == report.number)])
  members.put(edit @file, [number, report.number, report.at.x, report.at.y])
}

fn Store.leave_order(edit self, report: Report) {
  Membership { order: number, core } = report.membership else return
  order = @open_order(number)
  members.remove(edit @file, [number, report.number])
  if order.reports == 1 {
    orders.remove(edit @file, [number])
  } else {
    orders.put(edit @file, [number, order.reports - 1, order.cores - Int(core == report.number)])
  }
}

fn order_of(number: Int, row: [Int]) -> Order {
  if number < 1 or not 0 <= row[2] <= row[1] <= 1 << 48 { fail bad_row("order {number}") }
  Order { number, reports: row[1], cores: row[2] }
}

pub fn Store.order(edit self, number: OrderNumber) -> Order? {
  order_of(number, try orders.get(edit @file, [number]))
}

// For an order that some report belongs to.
pub fn Store.open_order(edit self, number: OrderNumber) -> Order {
  claim if succeeds { result.number == number }

  @order(number) else fail bad_row("order {number}")
}

pub fn Store.orders(edit self) -> List<Order> {
  var found = List<Order>()
  orders.scan(edit @file, [], [], row => found.push(order_of(row[0], row)))
  found
}

// Returns the order's reports, by number.
pub fn Store.members(edit self, order: OrderNumber) -> List<Report> {
  claim identical(@stored, old @stored)
  claim if succeeds and @reads_agree { @stored.lists_order(order, result) }

  var places = List<(ReportNumber, Point)>()
  members.scan(edit @file, [order], [order], row => {
    number = ReportNumber.of(row[1]) else fail bad_row("order {order}")
    places.push((number, point_of(row[2], row[3]) else fail bad_row("order {order}")))
  })

  found = places.map(((number, at)) => @report(number, at))
  @reads_agree = proof_only(@reads_agree and @stored.lists_order(order, found))
  found
}
