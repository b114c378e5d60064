// The approved prices, when the endings depend on the band that a price is in. Every price here is
// in cents.
part proofs/approved

import ./bands { Bands, Start, Tiers, is_in }
import ./pricing { Ending, Endings }

pub type Cents = i8 where 0 <= it <= 99

// For each number of cents, how far it is to the next of these endings, up and down.
pub type EndingSet { pub readonly cents: Endings, above: [Cents; 100], below: [Cents; 100] }
  claim every from in 0..100 { is_gap_above(@above[from], from, @cents) }
  claim every from in 0..100 { is_gap_below(@below[from], from, @cents) }

pub spec fn has_ending(price: Int, endings: [Ending]) -> Bool {
  any ending in endings { price.floor_mod(100) == ending }
}

pub spec fn is_gap_above(gap: Int, price: Int, endings: [Ending]) -> Bool {
  has_ending(price + gap, endings)
    and every ending in endings { gap <= (ending - price).floor_mod(100) }
}

pub spec fn is_gap_below(gap: Int, price: Int, endings: [Ending]) -> Bool {
  has_ending(price - gap, endings)
    and every ending in endings { gap <= (price - ending).floor_mod(100) }
}

// The bands that a row is cut into share the result.
pub fn EndingSet.of(take cents: Endings) -> Frozen<EndingSet> {
  claim result.cents == cents

  var above: [Cents; 100] = [0; 100], below = copy above
  for from in 0..100 { (above[from], below[from]) = gaps_from(from, cents) }

  Frozen.of(EndingSet { cents, above, below })
}

fn gaps_from(from: Ending, endings: Endings) -> (Cents, Cents) {
  claim is_gap_above(result.0, from, endings) and is_gap_below(result.1, from, endings)

  var above: Cents = 99, below: Cents = 99
  for at, ending in endings {
    invariant if at == 0 { above == 99 } else { is_gap_above(above, from, endings[..at]) }
    invariant if at == 0 { below == 99 } else { is_gap_below(below, from, endings[..at]) }

    above = min(above, Cents((ending - from).floor_mod(100)))
    below = min(below, Cents((from - ending).floor_mod(100)))
  }

  (above, below)
}

pub inline fn EndingSet.has(self, cents: Ending) -> Bool {
  claim result == has_ending(cents, @cents)

  @above[cents] == 0
}

// Where a search may start, and what it may find.
pub type SearchStart = Int where -1 <= it <= 1 << 49
pub type Found = Int where -100 <= it <= (1 << 49) + 99

// The nearest approved prices on each side of a price. If that's approved, it's both of them.
pub data Around { below: Found = 0, above: Found = 0 }

inline fn EndingSet.around(self, price: SearchStart) -> Around {
  cents = price.floor_mod(100)
  Around { below: price - @below[cents], above: price + @above[cents] }
}

pub type EndingBands = Bands<Frozen<EndingSet>>
pub type EndingTiers = Tiers<Frozen<EndingSet>>

// This takes no account of a price's sign, though none below a cent is ever chosen.
pub spec fn is_approved(endings: EndingTiers, price: Int) -> Bool {
  has_ending(price, endings.at(price).cents)
}

pub spec fn is_first(endings: EndingTiers, from: Int, found: Int) -> Bool {
  from <= found
    and is_approved(endings, found)
    and every price in from..found { not is_approved(endings, price) }
}

pub spec fn is_last(endings: EndingTiers, to: Int, found: Int) -> Bool {
  found <= to
    and is_approved(endings, found)
    and every price in found + 1..=to { not is_approved(endings, price) }
}

pub spec fn is_around(endings: EndingTiers, price: Int, found: Around) -> Bool {
  is_last(endings, price, found.below) and is_first(endings, price, found.above)
}

// A narrow band may have no approved price, and nor may its neighbors. So each band knows the last
// approved price before it, and the first one after it.
pub type Approved {
  pub readonly endings: EndingTiers,
  outside_own: List<Around>,
  outside_general: Frozen<List<Around>>,
}
  claim is_outside(@endings, @endings.own.starts, @outside_own)
  claim is_outside(@endings.without_own(), @endings.general.starts, @outside_general.value)

pub fn Approved.of(take general: EndingBands) -> Approved {
  claim every price: Int { identical(result.endings.at(price), general.at(price)) }
  claim identical(result.endings.general.value, general)

  endings = Tiers.of(general)
  outside = find_outside(
    proof_only(endings.without_own()),
    endings.general.value,
    (set, price) => set.around(price),
  )
  Approved { endings, outside_own: [Around {}], outside_general: Frozen.of(outside) }
}

// The same general endings, under a category's own.
pub fn Approved.under(self, take own: Bands<Frozen<EndingSet>?>) -> Approved {
  claim identical(result.endings, Tiers { own, general: @endings.general })

  endings = Tiers { own, general: @endings.general }
  proof own_is_searched(self, endings)
  outside_own =
    find_outside(proof_only(endings), endings.own, (set, price) => @around_with(set, price))
  Approved { endings, outside_own, outside_general: @outside_general }
}

pub inline fn Approved.around(self, price: SearchStart) -> Around {
  claim is_around(@endings, price, result)

  own = @endings.own
  band = own.find(price)
  found = @around_with(own.values[band], price)
  proof own_is_searched(self, @endings)
  leave_band(own.starts, @outside_own, band, found)
}

// As if the category had these endings, or none of its own, at every price.
inline fn Approved.around_with(self, own: Frozen<EndingSet>?, price: SearchStart) -> Around {
  claim if own is some(endings) {
    result == endings.around(price)
  } else {
    is_around(@endings.without_own(), price, result)
  }

  if own is some(endings) { return endings.around(price) }

  general = @endings.general
  band = general.find(price)
  found = general.values[band].around(price)
  proof general_is_searched(@endings)
  leave_band(general.starts, @outside_general.value, band, found)
}

// What was found by a band's endings only counts if it's in that band.
inline fn leave_band(starts: [Start], outside: [Around], band: Size, found: Around) -> Around {
  is_too_low = band > 0 and found.below < starts[band]
  is_too_high = band + 1 < starts.size and found.above >= starts[band + 1]
  Around {
    below: if is_too_low { outside[band].below } else { found.below },
    above: if is_too_high { outside[band].above } else { found.above },
  }
}

// `around` searches as if one band's endings held at every price.
inline fn find_outside<T: Copy + Owned>(
  endings: ProofOnly<EndingTiers>,
  tier: Bands<T>,
  around: fn(T, SearchStart) -> Around,
) -> List<Around> {
  proved require every band in 0..tier.starts.size {
    every price: SearchStart {
      is_around_in(endings, tier.starts, band, price, around(tier.values[band], price))
    }
  }

  claim is_outside(endings, tier.starts, result)

  starts = tier.starts
  var outside = List.filled(starts.size, Around {})
  for band in 1..starts.size {
    invariant every done in 1..band { is_last(endings, starts[done] - 1, outside[done].below) }

    found = around(tier.values[band - 1], starts[band] - 1)
    proof band_is_left(endings, starts, outside, band - 1, starts[band] - 1, found)
    outside[band].below = leave_band(starts, outside, band - 1, found).below
  }

  for band in reverse 1..starts.size {
    invariant every done in band..starts.size {
      is_first(endings, starts[done], outside[done - 1].above)
    }

    found = around(tier.values[band], starts[band])
    proof band_is_left(endings, starts, outside, band, starts[band], found)
    outside[band - 1].above = leave_band(starts, outside, band, found).above
  }

  outside
}
