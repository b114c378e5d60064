// What the tests of several modules share.
import ./approved { Approved, EndingSet }
import ./bands { Band, Bands }
import ./policies { Policies }
import ./policy_rows { PolicyRows }
import ./pricing { Endings, Margin, Move, Policy, Settings }

pub const catalog_header = "sku,cost,currency,price,target_margin\n"
pub const policies_header = "category,from_price,below_price,min_margin,max_move,endings\n"
pub const report_names: List<Text> = ["changes.csv", "held.csv", "review.csv"]

// `rows` are the lines of a policies file, after its header.
pub fn policies_of(options: Settings, rows: Str = "") -> Policies {
  Policies(options, PolicyRows.read(policies_header + rows))
}

// The same settings at every price.
pub fn flat_policy(min_margin: Margin, max_move: Move, endings: Endings) -> Policy {
  Policy(min_margin, Bands.of(max_move), Bands.of(EndingSet.of(endings)))
}

// As if a row for the category had set them, or else a row for all.
pub fn with_endings(policy: Policy, band: Band, endings: Endings, is_own: Bool = true) -> Policy {
  var own = policy.approved.endings.own, general = policy.approved.endings.general.value
  if is_own {
    own.set(band, EndingSet.of(endings))
  } else {
    general.set(band, EndingSet.of(endings))
  }

  Policy { ..policy, approved: Approved.of(general).under(own) }
}

pub fn for_all(policy: Policy) -> Policies {
  Policies.of_categories(Map.of_pairs([(List<u8>(), policy)]))
}
