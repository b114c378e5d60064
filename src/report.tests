import random
import ./pricing { Item, Money }

fn report_of(skus: [Text], found: [(Item, Decision)]) -> (Report, Counts) {
  text = skus.join("")
  var writer = Writer.new(0), items = Batch {}, decisions = Decisions {}, at = 0
  for first in 0..found.size by batch.batch_size {
    items.count = min(found.size - first, batch.batch_size)
    for row in 0..items.count {
      (item, decision) = found[first + row]
      items.set_item(row, item)
      items.sku_starts[row] = at
      at += skus[first + row].size
      items.sku_ends[row] = at
      decisions.set(row, decision)
    }

    writer.add(text, items, decisions)
  }

  counts = writer.counts()
  (writer.finish(), counts)
}

fn expect_as_formatted(skus: [Text], found: [(Item, Decision)]) {
  var expected = Report {}, counts = Counts {}
  for row, (item, decision) in found {
    why = "{decision.target},{decision.lowest},{decision.highest},{decision.reason.name}\n"
    if decision.reason is :no_cost {
      expected.review.extend("{skus[row]},{item.price},,,,no_cost\n")
      counts.for_review += 1
    } else if decision.reason is :margin_out_of_reach | :no_ending_in_range {
      expected.review.extend("{skus[row]},{item.price},{why}")
      counts.for_review += 1
    } else if decision.price != item.price {
      expected.changes.extend("{skus[row]},{item.price},{decision.price},{why}")
      counts.changed += 1
    } else if decision.reason is :min_margin | :max_drop | :max_rise {
      expected.held.extend("{skus[row]},{item.price},{why}")
      counts.held += 1
    } else {
      counts.at_best += 1
    }
  }

  expect report_of(skus, found) == (expected, counts)
}

test "each row goes to the right file, as a plain format would write it" (
  found: List<(Item, Decision)>,
) {
  expect_as_formatted(List.filled_by(found.size, row => "S{row}"), found)
}

test "SKUs and amounts of every size are written, in any mixture" (seed: u64, count: u8) {
  var rng = random.new(seed), skus = List<Text>(), found = List<(Item, Decision)>()
  most_digits = 1 + rng.below(9)
  for _ in 0..count {
    cents = List.filled_by(5, _ => Money.units(rng.below(10.pow(1 + rng.below(most_digits)))))
    price = cents[rng.below(2)]  // Half of the prices stay.
    reason = Reason.all[rng.below(Reason.all.size)]
    skus.push("0123456789".repeat(5).first_bytes(1 + rng.below(40)))
    found.push(
      (
        Item { cost: 1, rate: 1, price: cents[0], target_margin: 0 },
        Decision { price, reason, target: cents[2], lowest: cents[3], highest: cents[4] },
      )
    )
  }

  expect_as_formatted(skus, found)
}
