// Why the order of the policy rows never changes a price.
part of policies

// The same bands have the same values, on whichever lines.
spec fn is_same_setting<T: Copy + Owned>(a: Setting<T>, b: Setting<T>) -> Bool {
  has_entries(a, b) and has_entries(b, a)
}

spec fn has_entries<T: Copy + Owned>(a: Setting<T>, b: Setting<T>) -> Bool {
  every wanted in b.entries {
    any entry in a.entries {
      entry.band == wanted.band and identical(entry.value, wanted.value)
    }
  }
}

pub spec fn is_same_layer(a: Layer, b: Layer) -> Bool {
  is_same_setting(a.min_margins, b.min_margins)
    and is_same_setting(a.max_moves, b.max_moves)
    and is_same_setting(a.endings, b.endings)
}

// Nor do the rows of any other category matter.
pub proof fn order_never_changes_a_price(
  options: Settings,
  a: PolicyRows,
  b: PolicyRows,
  category: List<u8>,
  item: pricing.Item,
) {
  require is_same_layer(a.for_all, b.for_all)
  require is_same_layer(rules.rows_of(a, category), rules.rows_of(b, category))

  spec first = Policies(options, a).of(category)
  spec second = Policies(options, b).of(category)
  claim plain.decide(item, first).price == plain.decide(item, second).price

  settings_agree(options, a, b, category, first, second)
  prices_agree(first, second, item)
}

spec fn has_same_settings(a: Policy, b: Policy) -> Bool {
  a.min_margin == b.min_margin and every price: Int {
    if price >= 0 {
      a.max_moves.at(price) == b.max_moves.at(price)
        and identical(a.approved.endings.at(price), b.approved.endings.at(price))
    }
  }
}

proof fn settings_agree(
  options: Settings,
  a: PolicyRows,
  b: PolicyRows,
  category: List<u8>,
  first: Policy,
  second: Policy,
) {
  require is_same_layer(a.for_all, b.for_all)
  require is_same_layer(rules.rows_of(a, category), rules.rows_of(b, category))
  require rules.follows_rows(first, options, a, category),
    rules.follows_rows(second, options, b, category)
  claim has_same_settings(first, second)
}

proof fn prices_agree(a: Policy, b: Policy, item: pricing.Item) {
  require has_same_settings(a, b)
  claim plain.decide(item, a).price == plain.decide(item, b).price

  prove every price: Int {
    rules.is_acceptable(item, a, price) == rules.is_acceptable(item, b, price)
  }
}
