test "a packet's cells are freed by its last copy" {
  var pool = Pool.new(10)
  chain = pool.store(4, 3)
  expect pool.free == 6
  expect not pool.release(chain) and not pool.release(chain) and pool.free == 6
  expect pool.release(chain) and pool.free == 10 and pool.is_sound([])
}

test "scattered free cells can hold one large packet" {
  var pool = Pool.new(6)
  chains = [pool.store(2, 1), pool.store(2, 1), pool.store(2, 1)]
  expect pool.release(chains[0]) and pool.release(chains[2])
  large = pool.store(4, 1)
  expect pool.free == 0 and pool.is_sound([chains[1], large])
}

test "the audit notices a lost cell, a shared cell and a broken link" {
  var pool = Pool.new(6)
  chain = pool.store(3, 1)
  expect pool.is_sound([chain])
  expect not pool.is_sound([])
  expect not pool.is_sound([chain, chain])
  pool.cells[chain.first].next = each(0, 4, 6)
  expect not pool.is_sound([chain])
}

type Few = Int where 1 <= it <= 4
type Step = store(size: Few, copies: Few) | release(u8)
data Stored { chain: Chain, size: Int, copies: Int }

test "every cell is always free or in exactly one packet" (steps: List<Step>) {
  var pool = Pool.new(11), stored = List<Stored>()
  for step in steps {
    match step {
      :store(size, copies) => if size <= pool.free {
        stored.push(Stored { chain: pool.store(size, u32(copies)), size, copies })
      }
      :release(pick) => if not stored.is_empty() {
        at = Int(pick) % stored.size
        stored[at].copies -= 1
        expect pool.release(stored[at].chain) == (stored[at].copies == 0)
        stored.retain(packet => packet.copies > 0)
      }
    }

    expect pool.free + stored.sum(packet => packet.size) == 11
    expect pool.is_sound(stored.map(packet => packet.chain))
  }
}
