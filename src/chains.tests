test "the audit notices a broken link" {
  var chains = Chains(2)
  for id, length in [2, 3] {
    for _ in 0..length { chains.add_loose_cell() }
    chains.fill(u32(id), length)
  }

  expect passes_audit(chains)
  chains.links[chains.ends[1].first] = each(0, 4, 6)
  expect not passes_audit(chains)
}

fn passes_audit(chains: Chains) -> Bool {
  var is_seen = List.filled(5, false)
  chains.mark_chain(0, 2, edit is_seen) and chains.mark_chain(1, 3, edit is_seen)
}
