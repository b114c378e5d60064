// Works out each category's policy, from the options and the policy rows.
part proofs/policies

import ./approved { EndingSet }
import ./bands { Bands, Tiers }
import ./names { NameSet }
import ./plain
import ./policy_rows { Layer, PolicyRows, Setting }
import ./pricing { Endings, Margin, Policy, Settings }
import ./rules

// A category's number is its position here. The first has no name, and is for all other items.
pub type Policies { pub readonly by_category: Map<List<u8>, Policy>, named: NameSet }
  where by_category.size > 0, by_category.key_at(0).size == 0
  claim every name, _ in @by_category { name.size == 0 or @named.has_alike(name) }

pub fn Policies.new(options: Settings, rows: PolicyRows) -> Policies {
  claim every category: List<u8> {
    rules.follows_rows(result.of(category), options, rows, category)
  }

  claim every category: List<u8> {
    result.by_category.has(category) == (category.size == 0 or rows.by_category.has(category))
  }

  general = general_policy(options, rows.for_all)
  var by_category = Map<List<u8>, Policy>()
  by_category["".bytes] = general
  for category, layer in rows.by_category {
    invariant by_category.size > 0
      and by_category.key_at(0) == "".bytes
      and identical(by_category.value_at(0), general)
    invariant every name, policy in by_category {
      name == "".bytes
        or (rows.by_category.has(name) and rules.follows_rows(policy, options, rows, name))
    }

    invariant every name, _ in rows.by_category { _rest.has(name) or by_category.has(name) }

    policy = own_policy(general, layer)
    prove rules.follows_rows(policy, options, rows, category)
    by_category[category] = policy
  }

  prove every name: List<u8> {
    if not rows.by_category.has(name) { rules.follows_rows(general, options, rows, name) }
  }

  Policies.of_categories(by_category)
}

pub fn Policies.of_categories(take by_category: Map<List<u8>, Policy>) -> Policies {
  require by_category.size > 0, by_category.key_at(0).size == 0
  claim identical(result.by_category, by_category)

  var named = NameSet.new()
  for name, _ in by_category {
    if name.size > 0 { named.add(name) }
  }

  Policies { by_category, named }
}

fn general_policy(options: Settings, for_all: Layer) -> Policy {
  claim rules.wins(result.min_margin, [], for_all.min_margins.entries, options.min_margin, 0)
  claim every price: Int {
    if price >= 0 {
      rules.wins(
        result.max_moves.general.at(price),
        [],
        for_all.max_moves.entries,
        options.max_move,
        price,
      )
        and rules.wins(
          result.approved.endings.general.at(price),
          [],
          for_all.endings.entries,
          EndingSet.of(options.endings),
          price,
        )
    }
  }

  claim every price: Int {
    result.max_moves.own.at(price) is none and result.approved.endings.own.at(price) is none
  }

  Policy(
    margin_of(for_all.min_margins, options.min_margin),
    bands_of(for_all.max_moves, options.max_move, value => value),
    bands_of(for_all.endings, EndingSet.of(options.endings), value => value),
  )
}

fn own_policy(general: Policy, own: Layer) -> Policy {
  claim rules.wins(result.min_margin, own.min_margins.entries, [], general.min_margin, 0)
  claim every price: Int {
    if price >= 0 {
      rules.wins(
        result.max_moves.at(price),
        own.max_moves.entries,
        [],
        general.max_moves.general.at(price),
        price,
      )
        and rules.wins(
          result.approved.endings.at(price),
          own.endings.entries,
          [],
          general.approved.endings.general.at(price),
          price,
        )
    }
  }

  Policy {
    min_margin: margin_of(own.min_margins, general.min_margin),
    max_moves: Tiers {
      ..general.max_moves,
      own: bands_of(own.max_moves, none, value => some(value)),
    },
    approved: general.approved.under(bands_of(own.endings, none, value => some(value))),
  }
}

fn margin_of(setting: Setting<Margin>, otherwise: Margin) -> Margin {
  bands_of(setting, otherwise, value => value).get(0)
}

fn bands_of<T: Copy + Owned, U: Copy + Owned>(
  setting: Setting<T>,
  take otherwise: U,
  convert: fn(T) -> U,
) -> Bands<U> {
  claim every price: Int {
    if price >= 0 and not rules.covers(setting.entries, price) {
      identical(result.at(price), otherwise)
    }
  }

  claim every entry in setting.entries {
    every price: Int {
      if entry.band.has(price) { identical(result.at(price), convert(entry.value)) }
    }
  }

  var values = Bands.of(otherwise)
  for entry in setting.entries { values.set(entry.band, convert(entry.value)) }

  values
}

pub fn Policies.has_categories(self) -> Bool {
  claim result or every category: List<u8> { @number_of(category) == 0 }

  @by_category.size > 1
}

pub inline fn Policies.number_of(self, category: [u8]) -> Size {
  @by_category.position(category) else 0
}

pub inline fn Policies.at(self, number: Size) -> read Policy { @by_category.value_at(number) }

pub spec fn Policies.of(self, category: [u8]) -> Policy {
  @by_category.value_at(@number_of(category))
}

// No row names this category, but one names a category that's nearly the same.
pub spec fn Policies.only_nearly_name(self, category: [u8]) -> Bool {
  category.size > 0
    and not @by_category.has(category)
    and any name, _ in @by_category { name.size > 0 and rules.are_nearly_same(name, category) }
}

// Whether any row names a category that's nearly the same as this one.
pub inline fn Policies.has_name_like(self, category: [u8]) -> Bool {
  claim if @only_nearly_name(category) { result }

  category.size > 0 and @named.has_alike(category)
}

pub fn Policies.names_like(self, category: [u8]) -> List<Text> {
  @by_category.keys()
    .filter(name => name.size > 0 and names.are_alike(name, category))
    .map(name => name.utf8_lossy())
}

// Returns the endings if they're known to be the same for every item, at every price.
pub inline fn Policies.only_endings(self) -> read Endings? {
  if @has_categories() { none } else { (try @at(0).approved.endings.only()).cents }
}
