import ./bands { Band }
import ./pricing { Money }

test "a search goes on past bands that have no approved price" {
  var endings = Bands.of(EndingSet.of([49, 99]))
  endings.set(Band { from: 50, below: 50.90 }, EndingSet.of([95]))
  endings.set(Band { from: 50.90, below: 51.60 }, EndingSet.of([75]))
  approved = Approved.of(endings)
  price = each(5000, 5049, 5090, 5095, 5159, 5160)
  expect (approved.last_up_to(price), approved.first_from(price)) == (4999, 5199)
}

test "an ending is approved from the first cent of its band to the last" {
  var endings = Bands.of(EndingSet.of([99]))
  endings.set(Band { from: 100, below: 200 }, EndingSet.of([0]))
  approved = Approved.of(endings)
  expect approved.first_from(10_000) == 10_000 and approved.last_up_to(10_099) == 10_000
  expect approved.first_from(19_901) == 20_099 and approved.last_up_to(20_098) == 19_900
}

test "agrees with trying every price" (usual: Endings, rows: List<(u8, u8, Ending)>) {
  var endings = Bands.of(EndingSet.of(usual))
  var is_listed = List.filled_by(1000, price => usual.has(price % 100))
  for (offset, size, ending) in rows {
    (from, below) = (100 + 2 * Int(offset), 101 + 2 * Int(offset) + size)
    endings.set(Band { from: Money.units(from), below: Money.units(below) }, EndingSet.of([ending]))
    for price in from..below { is_listed[price] = price % 100 == ending }
  }

  approved = Approved.of(endings)
  for price in 100..900 {
    expect is_listed[price..].find(true) == approved.first_from(price) - price
    expect is_listed[..price + 1].find_last_where(is_so => is_so) == approved.last_up_to(price)
  }
}
