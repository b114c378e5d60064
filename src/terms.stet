// The category and the limits of each row of a batch, side by side, for the vector code.
import ./batch { Batch, Row, batch_size }
import ./layout
import ./policies { Policies }
import ./pricing { Margin, Move, Policy }
import ./sheet { with_unescaped }

pub data Terms {
  categories: [Size; batch_size] = [0; batch_size],
  min_margins: [Margin; batch_size] = [0; batch_size],
  max_moves: [Move; batch_size] = [0; batch_size],
}

pub inline fn Terms.policy(self, policies: Policies, row: Row) -> read Policy {
  from policies

  policies.at(@categories[row])
}

pub spec fn Terms.are_right(self, items: Batch, policies: Policies) -> Bool {
  every row in 0..items.count {
    @categories[row] < policies.by_category.size and @are_from(@policy(policies, row), items, row)
  }
}

pub spec fn Terms.are_from(self, policy: Policy, items: Batch, row: Row) -> Bool {
  @min_margins[row] == policy.min_margin
    and @max_moves[row] == policy.max_moves.at(items.prices[row].units)
}

// `text` has the batch's categories.
pub fn Terms.look_up(edit self, text: [u8], items: Batch, policies: Policies) {
  claim @are_right(items, policies)
  claim every row in 0..items.count {
    @categories[row] == policies.number_of(layout.category(items, text, row))
  }

  general = policies.at(0)
  if not policies.has_categories() and general.max_moves.only() is some(max_move) {
    @categories.fill(0)
    @min_margins.fill(general.min_margin)
    @max_moves.fill(max_move)
    return
  }

  for row in 0..items.count {
    @categories[row] = if policies.has_categories() {
      with_unescaped(items.category(text, row), name => policies.number_of(name))
    } else {
      0
    }

    policy = @policy(policies, row)
    @min_margins[row] = policy.min_margin
    @max_moves[row] = policy.max_moves.get(items.prices[row].units)
  }
}

// Returns the first row whose category is only nearly one that the policies name.
pub fn Terms.find_misspelled(self, text: [u8], items: Batch, policies: Policies) -> Row? {
  proved require every row in 0..items.count {
    @categories[row] == policies.number_of(layout.category(items, text, row))
  }

  claim if result is none {
    every row in 0..items.count {
      not policies.only_nearly_name(layout.category(items, text, row))
    }
  }

  if not policies.has_categories() { return none }
  for row in 0..items.count {
    if @categories[row] == 0
        and with_unescaped(items.category(text, row), name => policies.has_name_like(name)) {
      return row
    }
  }

  none
}
