// Finds names that are nearly the same, which differ only in the case of A to Z, or in spaces at
// their ends.
import ./rules

pub fn are_alike(a: [u8], b: [u8]) -> Bool {
  claim result == rules.are_nearly_same(a, b)

  key(a) == key(b)
}

fn key(name: [u8]) -> List<u8> { name.trim_chars(" ").lower_ascii() }

// Most names that aren't here can be told by their outline, which is quicker to find than their
// key.
pub type NameSet { keys: Set<List<u8>> = Set(), outlines: [Bool; 4096] = [false; 4096] }
  claim every each in @keys { @outlines[outline(each)] }

pub fn NameSet.new() -> NameSet { NameSet {} }

pub fn NameSet.add(edit self, name: [u8]) {
  claim @has_alike(name)
  claim every other: List<u8> {
    if (old self).has_alike(other) { @has_alike(other) }
  }

  added = key(name)
  @outlines[outline(added)] = true
  @keys.add(added)
}

pub inline fn NameSet.has_alike(self, name: [u8]) -> Bool {
  claim result == @keys.has(key(name))

  @outlines[outline(name.trim_chars(" "))] and @keys.has(key(name))
}

// It goes by the size and the first letter.
inline fn outline(name: [u8]) -> Int {
  if name.is_empty() { 0 } else { 256 * (name.size % 16) + Int(name[0].lower_ascii()) }
}
