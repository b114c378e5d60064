import csv
import ./pricing { Item }

test "any SKU reads back as it was" (sku: Text) {
  var rows = Rows.new()
  rows.add(sku, Item { cost: 1, rate: 1, price: 2, target_margin: 0 })
  decision = Decision { price: 1.99, reason: :max_drop, target: 1, lowest: 1.8, highest: 2.2 }
  text = changes_header + Report.of(rows, [decision]).changes.utf8_lossy()
  expect csv.rows(text, ',')[1] == [sku, "2.00", "1.99", "1.00", "1.80", "2.20", "max_drop"]
}
