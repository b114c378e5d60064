import ./bands { Band }
import ./helpers { flat_policy, with_endings }
import ./pricing { Money }

test "a search goes on past bands that have no approved price" {
  var policy = flat_policy(20, 10, [49, 99])
  policy = with_endings(policy, Band { from: 50, below: 50.90 }, [95], each(false, true))
  policy = with_endings(policy, Band { from: 50.90, below: 51.60 }, [75], each(false, true))
  expect policy.approved.around(each(5000, 5049, 5090, 5095, 5159, 5160))
    == Around { below: 4999, above: 5199 }
}

test "an ending is approved from the first cent of its band to the last" {
  band = Band { from: 100, below: 200 }
  approved = with_endings(flat_policy(20, 10, [99]), band, [0], each(false, true)).approved
  expect approved.around(10_000).above == 10_000 and approved.around(10_099).below == 10_000
  expect approved.around(each(19_901, 20_098)) == Around { below: 19_900, above: 20_099 }
}

test "agrees with trying every price" (usual: Endings, rows: List<(u8, u8, Ending, Bool)>) {
  var policy = flat_policy(20, 10, usual)
  var is_listed = List.filled_by(1000, price => usual.has(price % 100))
  for (offset, size, ending, is_own) in rows.sorted_by(row => row.3) {
    (from, below) = (100 + 2 * Int(offset), 101 + 2 * Int(offset) + size)
    policy = with_endings(
      policy,
      Band { from: Money.units(from), below: Money.units(below) },
      [ending],
      is_own,
    )
    for price in from..below { is_listed[price] = price % 100 == ending }
  }

  for price in 100..900 {
    Around { below, above } = policy.approved.around(price)
    expect is_listed[price..].find(true) == above - price
    expect is_listed[..price + 1].find_last_where(is_so => is_so) == below
  }
}
