// The limits of each row of a batch, side by side, for the vector code.
import ./batch { Batch, Row, batch_size }
import ./pricing { Margin, Move, Policy }

pub data Terms {
  min_margins: [Margin; batch_size] = [0; batch_size],
  max_moves: [Move; batch_size] = [0; batch_size],
}

pub spec fn Terms.are_right(self, items: Batch, row: Row, policy: Policy) -> Bool {
  @min_margins[row] == policy.min_margin
    and @max_moves[row] == policy.max_moves.at(items.prices[row].units)
}

pub fn Terms.look_up(edit self, items: Batch, policy: Policy) {
  claim every row in 0..items.count { @are_right(items, row, policy) }

  for row in 0..items.count {
    @min_margins[row] = policy.min_margin
    @max_moves[row] = policy.max_move(items.prices[row])
  }
}
