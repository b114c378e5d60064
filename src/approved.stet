// The approved prices, when the endings depend on the band that a price is in. Every price here is
// in cents.
import ./bands { Bands }
import ./pricing { Ending, Endings }

pub type Cents = i8 where 0 <= it <= 99

// For each number of cents, how far it is to the next of these endings, up and down.
pub type EndingSet { pub readonly cents: Endings, above: [Cents; 100], below: [Cents; 100] }
  claim every from in 0..100 { is_gap_above(@above[from], from, @cents) }
  claim every from in 0..100 { is_gap_below(@below[from], from, @cents) }

pub spec fn has_ending(price: Int, endings: [Ending]) -> Bool {
  any ending in endings { price.floor_mod(100) == ending }
}

pub spec fn is_gap_above(gap: Int, price: Int, endings: [Ending]) -> Bool {
  has_ending(price + gap, endings)
    and every ending in endings { gap <= (ending - price).floor_mod(100) }
}

pub spec fn is_gap_below(gap: Int, price: Int, endings: [Ending]) -> Bool {
  has_ending(price - gap, endings)
    and every ending in endings { gap <= (price - ending).floor_mod(100) }
}

// Many bands of many categories may share the result.
pub fn EndingSet.of(take cents: Endings) -> Frozen<EndingSet> {
  claim result.cents == cents

  var above: [Cents; 100] = [99; 100], below = copy above
  for from in 0..100 {
    for ending in cents {
      above[from] = min(above[from], Cents((ending - from).floor_mod(100)))
      below[from] = min(below[from], Cents((from - ending).floor_mod(100)))
    }
  }

  Frozen.of(EndingSet { cents, above, below })
}

pub type EndingBands = Bands<Frozen<EndingSet>>

// Where a search may start, and what it may find.
pub type Bound = Int where 0 <= it <= 1 << 49
pub type Found = Int where -100 <= it <= (1 << 49) + 99

// A narrow band may have no approved price, and nor may its neighbors. So each band knows the first
// approved price from its start on, and the last one before that.
pub type Approved { pub readonly endings: EndingBands, firsts: List<Found>, lasts: List<Found> }
  claim @firsts.size == @endings.starts.size and @lasts.size == @endings.starts.size
  claim every band, start in @endings.starts { is_first(@endings, start, @firsts[band]) }
  claim every band, start in @endings.starts { is_last(@endings, start - 1, @lasts[band]) }

// This takes no account of a price's sign, though none below a cent is ever chosen.
pub spec fn is_approved(endings: EndingBands, price: Int) -> Bool {
  has_ending(price, endings.at(price).cents)
}

pub spec fn is_first(endings: EndingBands, from: Int, found: Int) -> Bool {
  from <= found
    and is_approved(endings, found)
    and every price in from..found { not is_approved(endings, price) }
}

pub spec fn is_last(endings: EndingBands, to: Int, found: Int) -> Bool {
  found <= to
    and is_approved(endings, found)
    and every price in found + 1..=to { not is_approved(endings, price) }
}

pub fn Approved.of(take endings: EndingBands) -> Approved {
  claim identical(result.endings, endings)

  count = endings.starts.size
  var firsts: List<Found> = List.filled(count, 0), lasts = copy firsts
  for band in reverse 0..count {
    firsts[band] = search_up(endings, firsts, band, endings.starts[band])
  }

  for band in 0..count {
    lasts[band] = search_down(endings, lasts, max(band - 1, 0), endings.starts[band] - 1)
  }

  Approved { endings, firsts, lasts }
}

// The least approved price that's `price` or more.
pub inline fn Approved.first_from(self, price: Bound) -> Found {
  claim is_first(@endings, price, result)

  search_up(@endings, @firsts, @endings.find(price), price)
}

// The greatest approved price that's `price` or less.
pub inline fn Approved.last_up_to(self, price: Bound) -> Found {
  claim is_last(@endings, price, result)

  search_down(@endings, @lasts, @endings.find(price), price)
}

inline fn search_up(endings: EndingBands, firsts: [Found], band: Size, price: Bound) -> Found {
  found = price + endings.values[band].above[price % 100]
  is_in_band = band + 1 == endings.starts.size or found < endings.starts[band + 1]
  if is_in_band { found } else { firsts[band + 1] }
}

inline fn search_down(endings: EndingBands, lasts: [Found], band: Size, price: Int) -> Found {
  found = price - endings.values[band].below[price.floor_mod(100)]
  if band == 0 or found >= endings.starts[band] { found } else { lasts[band] }
}
