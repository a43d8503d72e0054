// What happens to a store, and what it announces.
import ./density { OrderNumber }

pub type Announcement =
  | created(OrderNumber)
  | merged(OrderNumber, into: OrderNumber)     // The first order ends.
  | divided(OrderNumber, out_of: OrderNumber)  // The first order is new.
  | dissolved(OrderNumber)

pub Announcement is Shown {
  fn text(self) -> Text {
    match self {
      :created(order) => "order {order} created"
      :merged(order, into) => "order {order} merged into order {into}"
      :divided(order, out_of) => "order {order} divided from order {out_of}"
      :dissolved(order) => "order {order} dissolved"
    }
  }
}
