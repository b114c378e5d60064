// The fast code works on a few rows at a time, so that each step finds the last one's results in
// the nearest cache, and a set of rows is one mask.
import ./pricing { Item }

pub const batch_size = 64

pub type RowCount = Int where 0 <= it <= batch_size

// Where a cell's contents are, without its outer quotes or its row's carriage return.
pub data Cell { start: u32, end: u32, is_quoted: Bool }

pub inline fn Cell.bytes(self, text: [u8]) -> [u8] { text[@start..@end] }

pub fn Cell.unescaped(self, text: [u8]) -> List<u8> { @bytes(text).replace("\"\"", "\"") }

// The places from `count` on hold earlier rows, which are priced along with the rest and ignored.
pub data Batch {
  count: RowCount = 0,
  items: [Item; batch_size] = [Item { cost: 0, rate: 1, price: 0, target_margin: 0 }; batch_size],
  skus: [Cell; batch_size] = [Cell { start: 0, end: 0, is_quoted: false }; batch_size],
}
