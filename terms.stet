// The words in which the heap's claims are written. None of this is compiled.

part of quarantine

// This is one of the heap's blocks, with its exact bounds and state.
pub spec fn Heap.has(self, block: Block) -> Bool {
  offset = block.address - @options.base
  offset >= 0
    and offset % granule_bytes == 0
    and block.size % granule_bytes == 0
    and @layout.blocks.is_block(offset / granule_bytes, (offset + block.size) / granule_bytes)
    and @layout.blocks.is_live(offset / granule_bytes) == (block.state == :live)
}

// These are the blocks of `before`, except that `freed` is now in quarantine.
pub spec fn Heap.has_quarantined(self, before: Heap, freed: Block) -> Bool {
  every block: Block {
    @has(block)
      == if block.address == freed.address {
        block.size == freed.size and block.state == :quarantined
      } else {
        before.has(block)
      }
  }
}

// These are the blocks of `before`, except that `whole` is now two. The first has `size` bytes and
// is live, and the rest is in the state `rest`.
pub spec fn Heap.has_cut(self, before: Heap, whole: Block, size: Int, rest: State) -> Bool {
  every block: Block {
    @has(block)
      == if block.address == whole.address {
        block.size == size and block.state == :live
      } else if block.address == whole.address + size {
        block.size == whole.size - size and block.state == rest
      } else {
        before.has(block)
      }
  }
}

// All of the `size` bytes at `address` are in this block.
pub spec fn Block.covers(self, address: Int, size: Int) -> Bool {
  @address <= address and address + size <= @address + @size
}

pub spec fn Block.is_apart_from(self, address: Int, size: Int) -> Bool {
  address + size <= @address or @address + @size <= address
}

// The `size` bytes at `address` are all in one block, which is in this state.
pub spec fn Heap.is_inside(self, address: Int, size: Int, state: State) -> Bool {
  any block: Block {
    @has(block) and block.state == state and block.covers(address, size)
  }
}

pub spec fn Heap.is_readable(self, address: Int, size: Int) -> Bool {
  @is_inside(address, size, :live) or @is_inside(address, size, :quarantined)
}

// The failure names the address that was given, and its reason is true of the `size` bytes there.
pub spec fn Heap.justifies(self, failure: BadAddress, address: Address, size: Int) -> Bool {
  failure.address == address and match failure.reason {
    :no_block => not @is_readable(address, 1)
    :freed => @is_inside(address, 1, :quarantined)
    :not_start => @is_inside(address, 1, :live) and not @is_live_block(address, 0)
    :misaligned => address % 8 != 0
    :past_end => @is_readable(address, 1) and not @is_readable(address, size)
    :would_grow => @is_live_block(address, 0) and not @is_readable(address, size)
  }
}

// Memory that the heap hasn't grown to cover counts as zeros.
pub spec fn Heap.byte_at(self, address: Int) -> u8 { @memory.get(address - @options.base) else 0 }

// The little-endian word that starts at `address`.
pub spec fn Heap.word_at(self, address: Int) -> u64 {
  offset = address - @options.base
  if 0 <= offset <= @memory.size - 8 { @memory.load_le64(offset) } else { 0 }
}

// A root or an aligned word in a live block points inside the block.
pub spec fn Heap.is_pointed_at(self, block: Block, roots: [u64]) -> Bool {
  (any root in roots { block.covers(root, 1) }) or any address: Address {
    address % 8 == 0 and @is_inside(address, 8, :live) and block.covers(@word_at(address), 1)
  }
}

// It's a block that was never freed, or a freed one that something still points at.
pub spec fn Heap.must_keep(self, block: Block, roots: [u64]) -> Bool {
  @has(block) and (block.state == :live or @is_pointed_at(block, roots))
}

// The holder is a root or an aligned word in a live block, and points at a quarantined target.
pub spec fn Heap.is_stale(self, reference: Reference, roots: [u64]) -> Bool {
  @is_inside(reference.target, 1, :quarantined) and match reference.holder {
    :root(index) => roots.get(index) == reference.target
    :block(address, offset) => offset % 8 == 0
      and @word_at(address + offset) == reference.target
      and @is_live_block(address, offset)
  }
}

// A live block starts at `address`, and is larger than `offset`.
pub spec fn Heap.is_live_block(self, address: Address, offset: Int) -> Bool {
  any block: Block {
    @has(block) and block.state == :live and block.address == address and offset < block.size
  }
}

// The entry describes a quarantined block, and gives only stale references into it, at least one.
pub spec fn Heap.explains(self, held: HeldBlock, roots: [u64]) -> Bool {
  block = Block { address: held.address, size: held.size, state: :quarantined }
  @has(block) and held.references.size > 0 and every reference in held.references {
    @is_stale(reference, roots) and block.covers(reference.target, 1)
  }
}

// With its blocks ending at the granule `top`, freeing these bytes would justify a sweep, by the
// options or because the heap is well filled.
pub spec fn Heap.is_batch(self, bytes: Int, top: Int, root_count: Int) -> Bool {
  reach = top * granule_bytes
  meets_options = bytes >= @options.min_batch_bytes
    and 100 * bytes >= @options.batch_percent * (reach + 8 * root_count)
  is_crowded = 2 * reach > @layout.capacity * granule_bytes and 5 * bytes >= reach
  bytes > 0 and (meets_options or is_crowded)
}

// Enough has been freed since the last sweep to justify another.
pub spec fn Heap.has_full_batch(self, roots: [u64]) -> Bool {
  @is_batch(@freed_since_sweep, @layout.blocks.top, roots.size)
}

// Either that's so, or enough lanes have been used.
pub spec fn Heap.is_due(self, roots: [u64]) -> Bool {
  batch = batch_bytes(@options, @layout.capacity, @layout.blocks.top, roots.size)
  @has_full_batch(roots) or @loading.wants_sweep(batch, @layout.capacity)
}

// Some aligned stretch of `size` bytes is within the capacity, and clear of every block.
pub spec fn Heap.has_room(self, size: Int) -> Bool {
  any address: Address {
    address % granule_bytes == 0
      and @options.base <= address <= @options.base + @layout.capacity * granule_bytes - size
      and every block: Block { not @has(block) or block.is_apart_from(address, size) }
  }
}

// Every byte outside the `size` at `address` is as it was in `before`.
pub spec fn Heap.keeps_other_bytes(self, before: Heap, address: Int, size: Int) -> Bool {
  every other: Address {
    address <= other < address + size or @byte_at(other) == before.byte_at(other)
  }
}

pub spec fn Heap.is_zero(self, address: Address, size: Int) -> Bool {
  every other: Address {
    if address <= other < address + size { @byte_at(other) == 0 }
  }
}

// The stepped sweep that's under way may yet release this block.
pub spec fn Heap.is_suspect(self, block: Block) -> Bool {
  from = (block.address - @options.base) / granule_bytes
  @has(block)
    and block.state == :quarantined
    and @stepped is some(sweep)
    and sweep.suspects_all(from, from + block.size / granule_bytes)
}

// The next step deals with this block. A sweep's first step takes on all that are in quarantine.
pub spec fn Heap.is_up_for_release(self, block: Block) -> Bool {
  if @is_sweeping() { @is_suspect(block) } else { @has(block) and block.state == :quarantined }
}

// The budgets of the steps that the sweep under way has left, or else that a new one would take,
// add up to no more than this.
pub spec fn Heap.backlog(self, budget: Int) -> Int {
  if @stepped is some(sweep) {
    sweep.backlog(budget)
  } else {
    3 * @layout.blocks.top * granule_bytes + 4 * budget
  }
}

// The heap has taken one step since `before`.
pub spec fn Heap.has_stepped(self, before: Heap, roots: [u64], budget: Int) -> Bool {
  bytes = max(budget, 4096)
  @sweeps == before.sweeps + Int(not @is_sweeping())
    and @freed_since_sweep == (if before.is_sweeping() { before.freed_since_sweep } else { 0 })
    and bytes + (if @is_sweeping() { @backlog(bytes) } else { 0 }) <= before.backlog(bytes)
    and every block: Block {
      if before.is_up_for_release(block) {
        before.is_pointed_at(block, roots) or not @has(block) or @is_suspect(block)
      } else {
        not @is_suspect(block) and (@has(block) or not before.has(block))
      }
    }
}

// Any stepped sweep is as it was in `before`, except that it has let off blocks that a live word
// now points at.
pub spec fn Heap.keeps_sweep(self, before: Heap) -> Bool {
  @is_sweeping() == before.is_sweeping()
    and (every budget: Int {
      not @is_sweeping() or @backlog(budget) == before.backlog(budget)
    })
    and every block: Block {
      @is_suspect(block) == before.is_suspect(block)
        or (before.is_suspect(block) and @is_pointed_at(block, []))
    }
}

// A request for a buffer of this size needs a whole sweep to give it a lane.
pub spec fn Heap.lacks_lane(self, size: Int) -> Bool {
  Size.of(size / granule_bytes) is some(granules) and @loading.lacks_lane(@layout, granules)
}

// A request with these roots takes a step.
pub spec fn Heap.wants_step(self, size: Int, roots: [u64]) -> Bool {
  @options.step_bytes is not none
    and (@is_due(roots) or @is_sweeping())
    and not (@has_fallen_behind() or @lacks_lane(size))
}

// A request does a whole sweep, unless it takes a step and that makes room.
pub spec fn Heap.wants_sweep(self, size: Int, roots: [u64]) -> Bool {
  not @has_room(size)
    or @lacks_lane(size)
    or if @options.step_bytes is none { @is_due(roots) } else { @has_fallen_behind() }
}
