// Lemmas which show that joining texts loses none of them.

pub proof fn keeps_each_part(parts: [Text], separator: Str) {
  claim every one in parts { parts.join(separator).contains(one) } by {
    prove appears_at(one, one, 0)
  }
}

pub proof fn keeps_a_piece(parts: [Text], separator: Str, piece: Str) {
  claim if parts.any(it => it.contains(piece)) { parts.join(separator).contains(piece) }

  if parts.size > 1 {
    earlier = parts[..parts.size - 1]
    keeps_a_piece(earlier, separator, piece)
  }
}
