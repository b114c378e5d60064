// The two CSV files that a run writes.
import ./catalog { Rows }
import ./pricing { Decision }

pub const changes_header =
  "sku,old_price,new_price,target_price,lowest_allowed,highest_allowed,reason\n"

pub const review_header = "sku,price,target_price,lowest_allowed,highest_allowed,reason\n"

pub data Counts { changed: Int = 0, unchanged: Int = 0, for_review: Int = 0 }

// The lines of each file for some of the catalog's rows.
pub data Report { changes: List<u8> = [], review: List<u8> = [], counts: Counts = Counts {} }

pub fn Report.of(rows: Rows, decisions: [Decision]) -> Report {
  require decisions.size == rows.items.size

  var report = Report {}
  for row, decision in decisions {
    old_price = rows.items[row].price
    if decision.reason.needs_review {
      report.counts.for_review += 1
      add_sku(edit report.review, rows.sku(row))
      report.review.extend(",{old_price},{explanation(decision)}\n")
    } else if decision.price != old_price {
      report.counts.changed += 1
      add_sku(edit report.changes, rows.sku(row))
      report.changes.extend(",{old_price},{decision.price},{explanation(decision)}\n")
    } else {
      report.counts.unchanged += 1
    }
  }

  report
}

pub fn summary(reports: [Report]) -> Text {
  changed = reports.sum(report => report.counts.changed)
  unchanged = reports.sum(report => report.counts.unchanged)
  for_review = reports.sum(report => report.counts.for_review)
  items = (changed + unchanged + for_review).with_noun("item", "items")
  "{items}: {changed.with_commas()} changed, {unchanged.with_commas()} already at the best price, "
    + "{for_review.with_commas()} for review"
}

fn explanation(decision: Decision) -> Text {
  "{decision.target},{decision.lowest},{decision.highest},{decision.reason.name}"
}

const needs_quotes = ascii_set(",\"\r\n")

fn add_sku(edit out: List<u8>, sku: [u8]) {
  if sku.find_in(needs_quotes) is none {
    out.extend(sku)
  } else {
    out.extend(concat(["\"", sku.replace("\"", "\"\""), "\""]))
  }
}
