fn Pool.count_free(self) -> Int {
  var free = @size - @linked_cells() + @chains.loose
  for length in 1..=@longest {
    var id = @spare[length]
    while id != end { (free, id) = (free + length, @slots[id].next) }
  }

  free
}

fn Pool.store(edit self, cells: Length) -> u32 {
  if not @has_spare(cells) { @link_spare(cells) }
  @take(cells, Label {})
}

test "a packet's cells are freed by the copy that has them" {
  var pool = Pool(10, 4, heads: 1)
  copies = [pool.store(0), pool.store(0), pool.store(4)]
  pool.release(copies[0])
  pool.release(copies[1])
  expect pool.count_free() == 6
  pool.release(copies[2])
  expect pool.count_free() == 10 and pool.is_sound([])
}

test "scattered free cells can hold one large packet" {
  var pool = Pool(6, 4, heads: 1)
  chains = [pool.store(2), pool.store(2), pool.store(2)]
  pool.release(chains[0])
  pool.release(chains[2])
  large = pool.store(4)
  expect pool.count_free() == 0 and pool.is_sound([chains[1], large])
}

test "the audit notices a lost cell and a shared cell" {
  var pool = Pool(6, 4, heads: 1)
  pool.release(pool.store(2))
  chain = pool.store(3)
  expect pool.is_sound([chain])
  expect not pool.is_sound([])
  expect not pool.is_sound([chain, chain])
}

type Few = Int where 0 <= it <= 4
type Step = store(Few) | release(u8)

test "every cell is always free or in exactly one packet" (steps: List<Step>) {
  var pool = Pool(11, 4, heads: 2), stored = List<u32>(), sizes = List<Int>()
  for step in steps {
    match step {
      :store(size) => if size <= pool.count_free() {
        stored.push(pool.store(u16(size)))
        sizes.push(size)
      }
      :release(pick) => if not stored.is_empty() {
        at = Int(pick) % stored.size
        pool.release(stored.remove(at))
        sizes.remove(at)
      }
    }

    expect stored.map(id => Int(pool.slots[id].cells)) == sizes
    expect pool.count_free() + sizes.sum() == 11 and pool.is_sound(stored)
  }
}
