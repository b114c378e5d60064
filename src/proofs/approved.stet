// Why a search that leaves its band still finds the next approved price.
part of approved

spec fn is_outside(endings: EndingTiers, starts: [Start], outside: [Around]) -> Bool {
  outside.size == starts.size and every band in 1..starts.size {
    is_last(endings, starts[band] - 1, outside[band].below)
      and is_first(endings, starts[band], outside[band - 1].above)
  }
}

// What was found is right, as far as the band goes.
spec fn is_around_in(
  endings: EndingTiers,
  starts: [Start],
  band: Int,
  price: Int,
  found: Around,
) -> Bool {
  found.below <= price <= found.above
    and (if is_in(starts, band, found.below) { is_approved(endings, found.below) })
    and (if is_in(starts, band, found.above) { is_approved(endings, found.above) })
    and every other in found.below + 1..found.above {
      if is_in(starts, band, other) { not is_approved(endings, other) }
    }
    and (found.below == price) == (found.above == price)
}

proof fn band_is_left(
  endings: EndingTiers,
  starts: [Start],
  outside: [Around],
  band: Size,
  price: Int,
  found: Around,
) {
  require outside.size == starts.size, is_in(starts, band, price)
  require is_around_in(endings, starts, band, price, found)

  spec left = leave_band(starts, outside, band, found)
  claim if band == 0 or is_last(endings, starts[band] - 1, outside[band].below) {
    is_last(endings, price, left.below)
  }

  claim if band + 1 == starts.size or is_first(endings, starts[band + 1], outside[band].above) {
    is_first(endings, price, left.above)
  }
}

proof fn set_is_searched(
  endings: EndingTiers,
  starts: [Start],
  band: Size,
  set: EndingSet,
  price: SearchStart,
) {
  require every other: Int {
    if is_in(starts, band, other) { endings.at(other).cents == set.cents }
  }

  claim is_around_in(endings, starts, band, price, set.around(price))
}

proof fn general_is_searched(endings: EndingTiers) {
  spec general = endings.general

  claim every band in 0..general.starts.size {
    every price: SearchStart {
      is_around_in(
        endings.without_own(),
        general.starts,
        band,
        price,
        general.values[band].around(price),
      )
    }
  } by {
    set_is_searched(endings.without_own(), general.starts, band, general.values[band].value, price)
  }
}

// Where a category has no endings of its own, the general ones are approved.
proof fn own_is_searched(approved: Approved, endings: EndingTiers) {
  spec own = endings.own

  require identical(endings.general, approved.endings.general)

  claim every band in 0..own.starts.size {
    every price: SearchStart {
      is_around_in(endings, own.starts, band, price, approved.around_with(own.values[band], price))
    }
  } by {
    bands.is_only_band(own.starts, band)
  }
}
