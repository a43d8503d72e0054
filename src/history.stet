// What happens to a store, and what it announces.
import ./density { OrderNumber, ReportNumber }
import ./grid { Area, Point }

pub type ChangeNumber = Int where it >= 1
pub type JobNumber = Int where it >= 1, "has to be 1 or more"

pub type Change =
  | add(ReportNumber, Point)
  | close(ReportNumber)
  | dispatch(JobNumber, OrderNumber)
  | sweep(JobNumber, Area)
  | finish(JobNumber)
  | cancel(JobNumber)

pub Change is Shown {
  fn text(self) -> Text {
    match self {
      :add(number, at) => "add {number} {at}"
      :close(number) => "close {number}"
      :dispatch(job, order) => "dispatch {job} {order}"
      :sweep(job, area) => "sweep {job} {area.low} {area.high}"
      :finish(job) => "finish {job}"
      :cancel(job) => "cancel {job}"
    }
  }
}

pub type Announcement =
  | created(OrderNumber)
  | merged(OrderNumber, into: OrderNumber)     // The first order ends.
  | divided(OrderNumber, out_of: OrderNumber)  // The first order is new.
  | dissolved(OrderNumber)
  | assigned(ReportNumber)
  | closed(ReportNumber)  // Only a finish announces this.
  | released(ReportNumber)

pub Announcement is Shown {
  fn text(self) -> Text {
    match self {
      :created(order) => "order {order} created"
      :merged(order, into) => "order {order} merged into order {into}"
      :divided(order, out_of) => "order {order} divided from order {out_of}"
      :dissolved(order) => "order {order} dissolved"
      :assigned(report) => "report {report} assigned"
      :closed(report) => "report {report} closed"
      :released(report) => "report {report} released"
    }
  }
}

// One change in the log.
pub data Entry { number: ChangeNumber, change: Change, announcements: List<Announcement> = [] }

// What's kept for good about a report, even once it's closed.
pub data Filing { at: Point, added_by: ChangeNumber, closed_by: ChangeNumber? = none }

pub type JobState = out | finished(by: ChangeNumber) | canceled(by: ChangeNumber)

// Where a job's crew was sent.
pub type Target = order(OrderNumber) | area(Area)

// What's kept for good about a job, even once it has ended.
pub data Job { target: Target, dispatched_by: ChangeNumber, state: JobState = :out }
