test "fingerprints are repeated only if all five bytes are" (picks: List<[Bool; stored_size]>) {
  stored = picks.flat_map(pick => pick.map(is_set => if is_set { u8(0x84) } else { 0 }))
  expect repeated(stored)
    == List.filled_by(picks.size, at => at).filter(at => picks.count(pick => pick == picks[at]) > 1)
}
