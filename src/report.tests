import ./pricing { Item }

fn report_of(skus: [Text], found: [(Item, Decision)]) -> Report {
  text = skus.join("")
  var writer = Writer.new(0), items = Batch {}, decisions = Decisions {}, at = 0
  for first in 0..found.size by batch.batch_size {
    items.count = min(found.size - first, batch.batch_size)
    for row in 0..items.count {
      (item, decision) = found[first + row]
      items.set_item(row, item)
      items.sku_starts[row] = at
      at += skus[first + row].size
      items.sku_ends[row] = at
      (decisions.prices[row], decisions.reasons[row]) = (decision.price, Int(decision.reason))
      (decisions.lowest[row], decisions.highest[row]) = (decision.lowest, decision.highest)
      decisions.targets[row] = decision.target
    }

    writer.add(text, items, decisions)
  }

  writer.finish()
}

test "each row goes to the right file, as a plain format would write it" (
  found: List<(Item, Decision)>,
) {
  var expected = Report {}
  for row, (item, decision) in found {
    why = "{decision.target},{decision.lowest},{decision.highest},{decision.reason.name}\n"
    if decision.reason is :margin_out_of_reach | :no_ending_in_range {
      expected.review.extend("S{row},{item.price},{why}")
      expected.counts.for_review += 1
    } else if decision.price != item.price {
      expected.changes.extend("S{row},{item.price},{decision.price},{why}")
      expected.counts.changed += 1
    } else {
      expected.counts.unchanged += 1
    }
  }

  expect report_of(List.filled_by(found.size, row => "S{row}"), found) == expected
}
