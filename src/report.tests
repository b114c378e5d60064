import csv
import ./pricing { Item }

test "any SKU reads back as it was" (sku: Text) {
  var rows = Rows.new()
  rows.add(sku, Item { cost: 1, rate: 1, price: 2, target_margin: 0 })
  decision = Decision { price: 1.99, reason: :max_drop, target: 1, lowest: 1.8, highest: 2.2 }
  text = changes_header + Report.of(rows, [decision]).changes.utf8_lossy()
  expect csv.rows(text, ',')[1] == [sku, "2.00", "1.99", "1.00", "1.80", "2.20", "max_drop"]
}

test "each row goes to the right file, as a plain format would write it" (
  found: List<(Item, Decision)>,
) {
  var rows = Rows.new(), expected = Report {}
  for row, (item, decision) in found {
    rows.add("S{row}", item)
    why = "{decision.target},{decision.lowest},{decision.highest},{decision.reason.name}\n"
    if decision.reason is :margin_out_of_reach | :no_ending_in_range {
      expected.review.extend("S{row},{item.price},{why}")
      expected.counts.for_review += 1
    } else if decision.price != item.price {
      expected.changes.extend("S{row},{item.price},{decision.price},{why}")
      expected.counts.changed += 1
    } else {
      expected.counts.unchanged += 1
    }
  }

  expect Report.of(rows, found.map(pair => pair.1)) == expected
}
