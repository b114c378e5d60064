// Why the lines that are written in runs are those of each row in turn.
part of report

spec fn fits(items: Batch, decisions: Decisions, row: Row, length: Length) -> Bool {
  magnitude(items.prices[row]) < length.limit
    and magnitude(decisions.prices[row]) < length.limit
    and magnitude(decisions.targets[row]) < length.limit
    and magnitude(decisions.lowest[row]) < length.limit
    and magnitude(decisions.highest[row]) < length.limit
}

// The row's amounts have been spelled, and it belongs in this report.
spec fn is_ready(
  items: Batch,
  decisions: Decisions,
  spelled: Spelled,
  length: Length,
  row: Row,
  has_new_price: Bool,
) -> Bool {
  fits(items, decisions, row, length)
    and has_new_price == is_change(items.prices[row], decisions.get(row))
    and spelled.old_prices.has(row, length, items.prices[row])
    and spelled.new_prices.has(row, length, decisions.prices[row])
    and spelled.targets.has(row, length, decisions.targets[row])
    and spelled.lowest.has(row, length, decisions.lowest[row])
    and spelled.highest.has(row, length, decisions.highest[row])
}

spec fn are_ready(
  items: Batch,
  decisions: Decisions,
  spelled: Spelled,
  length: Length,
  rows: u64,
  has_new_price: Bool,
) -> Bool {
  every row in 0..batch_size {
    if has_bit(rows, row) {
      is_ready(items, decisions, spelled, length, row, has_new_price)
    }
  }
}

proof fn line_end_names_reason(decisions: Decisions, row: Row) {
  spec line_end = line_ends[decisions.reasons[row]]
  spec reason = decisions.get(row).reason
  claim line_end.padded[..line_end.size] == ",{reason.name}\n".bytes

  claim reason.needs_review or line_end.size <= 16
}

// Every row of `run` is in `rows`, and comes before all of its others.
spec fn is_start(run: u64, rows: u64) -> Bool {
  rest = rows & ~run
  run & ~rows == 0 and run & (rest -% 1) & ~rest == run
}

proof fn lines_are_split(text: [u8], items: Batch, decisions: Decisions, rows: u64, run: u64) {
  require is_start(run, rows)
  decreases run
  claim lines_of(text, items, decisions, rows)
    == lines_of(text, items, decisions, run) + lines_of(text, items, decisions, rows & ~run)

  if run != 0 {
    (later_rows, later_run) = (masks.clear_first_set_bit(rows), masks.clear_first_set_bit(run))
    prove rows != 0
    prove run & (0 -% run) == rows & (0 -% rows) by bits
    prove run.trailing_zeros() == rows.trailing_zeros() by bits
    prove later_rows & ~later_run == rows & ~run
    lines_are_split(text, items, decisions, later_rows, later_run)
  }
}
