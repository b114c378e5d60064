// What a run counts as it goes, and the messages that it ends with.
import io
import system
import ./batch { Batch }
import ./policies { Policies }
import ./terms { Terms }

// How many items had each outcome.
pub data Counts { changed: Int = 0, at_best: Int = 0, held: Int = 0, for_review: Int = 0 }

fn Counts.add(edit self, more: Counts) {
  @changed += more.changed
  @at_best += more.at_best
  @held += more.held
  @for_review += more.for_review
}

pub fn Counts.summary(self) -> Text {
  Counts { changed, at_best, held, for_review } = self
  items = (changed + at_best + held + for_review).with_noun("item", "items")
  "{items}: {changed.with_commas()} changed, {at_best.with_commas()} already at the best price, "
    + "{held.with_commas()} held by a limit, {for_review.with_commas()} for review"
}

// Each piece of the catalog has one, and the run's is the sum of those.
pub type Tally {
  pub counts: Counts = Counts {},
  small_margins: Int = 0,
  is_used: List<Bool>,  // whether any item has had each category, by its number
}

pub fn Tally.new(policies: Policies) -> Tally {
  Tally { is_used: List.filled(policies.by_category.size, false) }
}

// Notes the items' margins and categories. Their `counts` come from the reports' writer.
pub fn Tally.note(edit self, items: Batch, terms: Terms, policies: Policies) {
  @small_margins += items.count_small_margins()
  if policies.has_categories() {
    for row in 0..items.count { @is_used[terms.categories[row]] = true }
  }
}

pub fn Tally.add(edit self, more: Tally) {
  @counts.add(more.counts)
  @small_margins += more.small_margins
  for number, is_used in more.is_used { @is_used[number] |= is_used }
}

// The categories that the policies name, and that no item has had.
pub fn Tally.unused_categories(self, policies: Policies) -> List<Text> {
  var names = List<Text>()
  for number in 1..@is_used.size {
    if not @is_used[number] { names.push(policies.by_category.key_at(number).utf8_lossy()) }
  }

  names
}

// Prints any warnings, and then the counts. The reports are saved by now, so it never fails.
pub fn Tally.announce(self, policies: Policies) {
  for category in @unused_categories(policies) {
    Log.line("reprice: the policies name the category {category}, but no item has it")
  }

  if @small_margins > 0 {
    items_have = system.unquoted_line(@small_margins.with_noun("item has", "items have"))
    Log.line("reprice: {items_have} a target margin under 1%; 40% is written 40")
  }

  io.write_stdout("{@counts.summary()}\n") catch e {
    Log.line("reprice: the reports were saved, but the counts weren't printed: {e}")
  }
}
