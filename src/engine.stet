// The one path by which a store changes.
import ./density { ReportNumber }
import ./dividing
import ./grid { Point }
import ./history { Change, ChangeNumber, Entry, Filing }
import ./joining
import ./pager
import ./store { Store }

// A change that has been recorded before is a repeat, and does nothing. So a caller who doesn't
// know whether a change got through can send it again.
pub type Outcome = recorded(Entry) | repeated(ChangeNumber, Change)

pub type Refusal = number_taken(ReportNumber, Point) | unknown_report(ReportNumber)

pub Refusal is Shown {
  fn text(self) -> Text {
    match self {
      :number_taken(number, at) => "report {number} was already added, at {at}"
      :unknown_report(number) => "there's no report {number}"
    }
  }
}

// Updates the clusters and logs the change with its announcements, all for the next commit.
pub fn record(edit db: Store, change: Change) -> Outcome {
  spec was_right = (old db).is_sound() and (old db).has_filed_its_reports()
  spec earlier = old db.stored.city

  // Rules 1 and 2: the orders still match a fresh calculation, for just the reports that are open.
  claim if db.reads_agree and was_right and (succeeds or fails Refusal) {
    db.is_sound() and db.has_filed_its_reports()
  }

  claim if db.reads_agree and was_right and succeeds and result is :recorded(_) {
    identical(db.stored.city, match change {
      :add(number, at) => earlier.with_report(number, at)
      :close(number) => earlier.without(number)
    })
  }

  claim if fails Refusal or (succeeds and result is :repeated(_, _)) {
    identical(db.stored, old db.stored)
  }

  // A report's number stays on file for good, and a report is added just if its number is new.
  claim every number: ReportNumber {
    if (old db.filed).has(number) { db.filed.has(number) }
  }

  claim if db.reads_agree and (succeeds or fails Refusal) and change is :add(number, _) {
    db.filed.has(number) and (succeeds and result is :recorded(_)) == not (old db.filed).has(number)
  }

  // Closing a report takes effect just if it's on file as open.
  claim if db.reads_agree and (succeeds or fails Refusal) and change is :close(number) {
    (succeeds and result is :recorded(_))
      == ((old db.filed).get(number) is some(filing) and filing.closed_by is none)
  }

  // A report that has been closed stays closed.
  claim every number: ReportNumber {
    if db.reads_agree and is_closed(old db.filed, number) { is_closed(db.filed, number) }
  }

  claim if db.reads_agree and succeeds and change is :close(number) { is_closed(db.filed, number) }

  // A report is added only if its number has never been used, and closed only if it's open.
  claim before joining.add(_, number, _) { last Store.filing(_, number) returned none }
  claim before dividing.close(_, places) {
    every number, _ in places {
      last Store.filing(_, number) returned some(filing) and filing.closed_by is none
    }
  }

  // What's logged is this change and just what it caused, and it's logged exactly once.
  claim before Store.append_to_log(_, logged, announcements) {
    logged == change
      and (joining.add returned announcements or dividing.close returned announcements)
  }

  claim if succeeds {
    Store.append_to_log.calls.size == Int(result is :recorded(_))
  }

  // A repeat or a refusal changes no cluster, and nothing is committed halfway.
  claim if fails Refusal or (succeeds and result is :repeated(_, _)) {
    joining.add never called and dividing.close never called
  }

  claim pager.Pager.commit never called

  number = change.report()
  match (change, db.filing(number)) {
    (:add(_, at), none) => {
      entry = db.append_to_log(change, joining.add(edit db, number, at))
      db.put_filing(number, Filing { at, added_by: entry.number })
      :recorded(entry)
    }
    (:add(_, at), some(filing)) => {
      if filing.at != at { fail Refusal.number_taken(number, filing.at) }
      :repeated(filing.added_by, change)
    }
    (:close(_), none) => fail Refusal.unknown_report(number)
    (:close(_), some(filing)) => {
      if filing.closed_by is some(earlier) { return :repeated(earlier, change) }
      entry = db.append_to_log(change, dividing.close(edit db, Map.of_pairs([(number, filing.at)])))
      db.put_filing(number, Filing { ..filing, closed_by: entry.number })
      :recorded(entry)
    }
  }
}

spec fn is_closed(filed: SpecMap<ReportNumber, Filing>, number: ReportNumber) -> Bool {
  filed.get(number) is some(filing) and filing.closed_by is not none
}
