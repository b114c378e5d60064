import random
import ./helpers { policies_of }
import ./sheet
import ./pricing { Money, Percent }

const options = Settings { min_margin: 20, max_move: 10, endings: [49, 99] }

fn settings(policies: Policies, category: Str, price: pricing.Price) -> Text {
  policy = policies.at(policies.number_of(category))
  cents = policy.approved.endings.get(price.units).cents
  "{policy.min_margin} {policy.max_moves.get(price.units)} {cents}"
}

test "each setting comes from the category's row, or else one for all, or else the option" {
  policies = policies_of(options, """
    ,,5.00,,25,"29,49,79,99"
    ,100.00,,,,99
    tools,,,35,,
    clearance,,,0,50,97
    """)
  other = each("", "kitchen", "Tools", "tools ")
  expect settings(policies, other, 4.99) == "20.00 25.00 [29, 49, 79, 99]"
  expect settings(policies, other, each(5, 99.99)) == "20.00 10.00 [49, 99]"
  expect settings(policies, "tools", 0) == "35.00 25.00 [29, 49, 79, 99]"
  expect settings(policies, "tools", 100) == "35.00 10.00 [99]"
  expect settings(policies, "clearance", each(0, 50, 100)) == "0.00 50.00 [97]"
}

// A row's category, its band in cents, and its three settings.
data Sample { category: Text, from: Int, below: Int?, values: [Int?; 3] }

fn Sample.line(self) -> Text {
  below = @below.map(cents => "{Money.units(cents)}") else ""
  cells = @values.map(value => value.map(n => n.zero_pad(2)) else "")
  "{@category},{Money.units(@from)},{below},{cells.join(",")}\n"
}

fn Sample.sets(self, setting: Int, category: Str, price: Int) -> Bool {
  @values[setting] is not none and @category == category and @from <= price < (@below else 100)
}

fn any_sample(edit rng: random.Rng) -> Sample {
  from = if rng.below(3) == 0 { 0 } else { rng.below(15) }
  below: Int? = if rng.below(3) == 0 { none } else { from + 1 + rng.below(4) }
  var values: [Int?; 3] = [none; 3]
  for setting in 0..3 {
    if rng.below(2) == 0 and (setting > 0 or (from == 0 and below is none)) {
      values[setting] = rng.below(100)
    }
  }

  Sample { category: ["", "a", "b"][rng.below(3)], from, below, values }
}

// The model: a covering row for the category wins, or else one for all. It shares no code with
// `Policies`, so that one slip can't change both.
fn winner(rows: [Sample], setting: Int, category: Str, price: Int) -> Int? {
  row = try (rows.first_where(each => each.sets(setting, category, price))
    else rows.first_where(each => each.sets(setting, "", price)))
  row.values[setting]
}

fn clash(a: Sample, b: Sample) -> Bool {
  List
    .filled_by(20, price => price)
    .any(
      price => [0, 1, 2].any(
        setting => a.sets(setting, a.category, price) and b.sets(setting, a.category, price)
      )
    )
}

test "rows in any order give each category and price the settings that the model does" (seed: u64) {
  var rng = random.new(seed), rows = List<Sample>()
  for _ in 0..rng.below(30) {
    row = any_sample(edit rng)
    if rows.any(earlier => clash(earlier, row)) {
      lines = rows.map(each => each.line()).join("") + row.line()
      expect policies_of(options, lines) fails sheet.Mistake { line: rows.size + 2, .. }
    } else {
      rows.push(row)
    }
  }

  var shuffled = copy rows
  rng.shuffle(edit shuffled)
  policies = policies_of(options, shuffled.map(row => row.line()).join(""))
  for category in ["", "a", "b", "c"] {
    for price in 0..20 {
      min_margin = Percent(winner(rows, 0, category, price) else 20)
      max_move = Percent(winner(rows, 1, category, price) else 10)
      endings = winner(rows, 2, category, price).map(cents => "[{cents}]") else "[49, 99]"
      expect settings(policies, category, Money.units(price)) == "{min_margin} {max_move} {endings}"
    }
  }
}
