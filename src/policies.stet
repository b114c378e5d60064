// Works out each category's policy, from the options and the policy rows.
import ./approved { EndingSet }
import ./bands { Bands, Tiers }
import ./policy_rows { Layer, PolicyRows, Setting }
import ./pricing { Endings, Margin, Policy, Settings }
import ./rules

// A category's number is its position here. The first has no name, and is for all other items.
pub data Policies { by_category: Map<List<u8>, Policy> } where by_category.size > 0

pub fn Policies.new(options: Settings, rows: PolicyRows) -> Policies {
  claim every category: List<u8> {
    rules.follows_rows(result.of(category), options, rows, category)
  }

  general = general_policy(options, rows.for_all)
  var by_category = Map<List<u8>, Policy>()
  by_category["".bytes] = general
  for category, layer in rows.by_category { by_category[category] = own_policy(general, layer) }
  Policies { by_category }
}

fn general_policy(options: Settings, for_all: Layer) -> Policy {
  Policy(
    margin_of(for_all.min_margins, options.min_margin),
    bands_of(for_all.max_moves, options.max_move, value => value),
    bands_of(for_all.endings, EndingSet.of(options.endings), value => value),
  )
}

fn own_policy(general: Policy, own: Layer) -> Policy {
  Policy {
    min_margin: margin_of(own.min_margins, general.min_margin),
    max_moves: Tiers {
      ..general.max_moves,
      own: bands_of(own.max_moves, none, value => some(value)),
    },
    approved: general.approved.under(bands_of(own.endings, none, value => some(value))),
  }
}

fn margin_of(setting: Setting<Margin>, otherwise: Margin) -> Margin {
  bands_of(setting, otherwise, value => value).get(0)
}

fn bands_of<T, U: Copy + Owned>(
  setting: Setting<T>,
  take otherwise: U,
  convert: fn(T) -> U,
) -> Bands<U> {
  var values = Bands.of(otherwise)
  for entry in setting.entries { values.set(entry.band, convert(entry.value)) }
  values
}

pub fn Policies.has_categories(self) -> Bool { @by_category.size > 1 }

pub inline fn Policies.number_of(self, category: [u8]) -> Size {
  @by_category.position(category) else 0
}

pub inline fn Policies.at(self, number: Size) -> read Policy { @by_category.value_at(number) }

pub spec fn Policies.of(self, category: [u8]) -> Policy { @at(@number_of(category)) }

// Returns the endings if they're known to be the same for every item, at every price.
pub inline fn Policies.only_endings(self) -> read Endings? {
  if @has_categories() { none } else { (try @at(0).approved.endings.only()).cents }
}
