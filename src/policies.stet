// Works out each category's policy, from the options and the policy rows.
import ./approved { Approved }
import ./bands { Bands }
import ./policy_rows { Layer, PolicyRows, Setting }
import ./pricing { Ending, Policy }
import ./rules

// A category's number is its position here. The first has no name, and is for all other items.
pub type Policies { pub readonly by_category: Map<List<u8>, Policy> }
  claim @by_category.size > 0

pub fn Policies.new(options: Policy, rows: PolicyRows = PolicyRows.empty()) -> Policies {
  claim every category: List<u8> {
    rules.follows_rows(result.of(category), options, rows, category)
  }

  general = overlay(options, rows.for_all)
  var by_category = Map<List<u8>, Policy>()
  by_category["".bytes] = general
  for category, layer in rows.by_category { by_category[category] = overlay(general, layer) }
  Policies { by_category }
}

// Keeps the settings that the layer's rows don't replace.
fn overlay(policy: Policy, layer: Layer) -> Policy {
  Policy {
    min_margin: overlay_setting(Bands.of(policy.min_margin), layer.min_margins).values[0],
    max_moves: overlay_setting(policy.max_moves, layer.max_moves),
    approved: Approved.of(overlay_setting(policy.approved.endings, layer.endings)),
  }
}

fn overlay_setting<T: Copy + Owned>(under: Bands<T>, setting: Setting<T>) -> Bands<T> {
  var values = copy under
  for entry in setting.entries { values.set(entry.band, entry.value) }
  values
}

pub fn Policies.has_categories(self) -> Bool { @by_category.size > 1 }

pub inline fn Policies.number_of(self, category: [u8]) -> Size {
  @by_category.position(category) else 0
}

pub inline fn Policies.at(self, number: Size) -> read Policy { @by_category.value_at(number) }

pub spec fn Policies.of(self, category: [u8]) -> Policy { @at(@number_of(category)) }

// Returns the endings if they're known to be the same for every item, at every price.
pub inline fn Policies.only_endings(self) -> [Ending]? {
  bands = @at(0).approved.endings.values
  if @has_categories() or bands.size > 1 { none } else { bands[0].cents }
}
