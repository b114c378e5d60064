// A setting that depends on a price. Every price here is in cents.
import ./pricing { Price }

// The prices from `from` up to but not including `below`, if there's a top.
pub data Band { from: Price = 0, below: Price? = none }

pub spec fn Band.has(self, price: Int) -> Bool {
  @from.units <= price and if @below is some(top) { price < top.units }
}

pub fn Band.overlaps(self, other: Band) -> Bool {
  claim result == any price: Int { @has(price) and other.has(price) }

  least = max(@from, other.from)
  prove (@has(least.units) and other.has(least.units))
    == not (@ends_by(least) or other.ends_by(least))
  not @ends_by(least) and not other.ends_by(least)
}

fn Band.ends_by(self, price: Price) -> Bool { @below is some(top) and top <= price }

// Where a band starts.
pub type Start = Int where 0 <= it <= 100_000_000_000

// Each value holds from its start up to the next one. The first also holds below 0, which spares a
// search for the next lower price a special case.
pub type Bands<T> { pub readonly starts: List<Start>, pub readonly values: List<T> }
  claim @starts.size == @values.size and @starts.size > 0 and @starts[0] == 0
  claim is_rising(@starts)

pub spec fn is_rising(starts: [Start]) -> Bool {
  every i in 0..starts.size {
    every j in i + 1..starts.size { starts[i] < starts[j] }
  }
}

// Whether the price is in band number `band`.
pub spec fn is_in(starts: [Start], band: Int, price: Int) -> Bool {
  0 <= band < starts.size
    and (band == 0 or starts[band] <= price)
    and (band == starts.size - 1 or price < starts[band + 1])
}

// The number of the band that the price is in.
pub spec fn band_of(starts: [Start], price: Int) -> Int {
  opaque

  claim if starts.size > 0 { is_in(starts, result, price) }

  if starts.size <= 1 { return 0 }
  top = starts.size - 1
  if starts[top] <= price { top } else { band_of(starts[..top], price) }
}

pub proof fn is_only_band(starts: [Start], band: Int) {
  require is_rising(starts)
  claim every price: Int {
    if is_in(starts, band, price) { band_of(starts, price) == band }
  }
}

pub spec fn Bands.at(self, price: Int) -> T { @values[band_of(@starts, price)] }

// One value for all prices.
pub fn Bands.of(take value: T) -> Bands<T> { Bands { starts: [0], values: [value] } }

pub inline fn Bands.find(self, price: Int) -> Size {
  claim result == band_of(@starts, price)

  @starts[1..].partition_point(start => start <= price)
}

pub inline fn Bands.get(self, price: Int) -> read T { @values[@find(price)] }

// The highest price in this one's band, but no more than `limit`.
pub fn Bands.top_of(self, price: Int, limit: Int) -> Int {
  claim min(price, limit) <= result <= limit
  claim every other in price..=result { band_of(@starts, other) == band_of(@starts, price) }

  if @starts.get(@find(price) + 1) is some(next) { min(next - 1, limit) } else { limit }
}

pub fn Bands.set<T: Copy + Owned>(edit self, band: Band, value: T) {
  claim every price: Int {
    if price >= 0 {
      identical(@at(price), if band.has(price) { value } else { (old self).at(price) })
    }
  }

  first = @split(band.from.units)
  end = if band.below is some(top) { @split(top.units) } else { @starts.size }
  for at in first..end { @values[at] = value }
}

// Makes a band start at this price, and returns its number.
fn Bands.split<T: Copy + Owned>(edit self, start: Start) -> Size {
  claim result < @starts.size and @starts[result] == start
  claim every price: Int { identical(@at(price), (old self).at(price)) }

  band = @find(start)
  if @starts[band] == start { return band }
  @starts.insert(band + 1, start)
  @values.insert(band + 1, @values[band])
  band + 1
}

// A category's own values, and the general ones that hold wherever it has none. Those are shared,
// since a copy for each category would soon outgrow the cache.
pub data Tiers<T: Owned> { own: Bands<T?>, general: Frozen<Bands<T>> }

pub fn Tiers.of<T: Owned>(take general: Bands<T>) -> Tiers<T> {
  Tiers { own: Bands.of(none), general: Frozen.of(general) }
}

pub spec fn Tiers.at(self, price: Int) -> T { @own.at(price) else @general.at(price) }

pub spec fn Tiers.without_own<T: Copy + Owned>(self) -> Tiers<T> {
  claim every price: Int { identical(result.at(price), @general.at(price)) }

  Tiers { own: Bands.of(none), general: @general }
}

pub inline fn Tiers.get(self, price: Int) -> read T {
  claim identical(result, @at(price))

  if @own.get(price) is some(value) { value } else { @general.get(price) }
}

// Returns the value if there's just one, which is a general one.
pub inline fn Tiers.only(self) -> read T? {
  claim if result is some(value) {
    every price: Int { identical(@at(price), value) }
  }

  if @own.values is [none] and @general.values is [value] { value } else { none }
}
