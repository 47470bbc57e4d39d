// Names whoever still points at a quarantined block.

part of quarantine

// Where a reference is kept: at an index of the roots, or at an offset in a live block.
pub type Holder = root(index: Size) | block(address: Address, offset: Size)

pub data Reference { holder: Holder, target: Address }

// The references are in order of target. Ties are in the order that a sweep reads them, which is
// live blocks by address, and then roots.
pub data HeldBlock { address: Address, size: Size, references: List<Reference> }

// The blocks are in order of address.
pub data Report { held: List<HeldBlock> }

// Lists the quarantined blocks that a sweep would hold now, each with every reference to it. It
// does its own scan, so that sweeps don't have to spend time or memory on names.
pub fn Heap.report(self, roots: [u64]) -> Report {
  claim every held in result.held { @explains(held, roots) }
  claim every reference: Reference {
    if @is_stale(reference, roots) {
      any held in result.held { held.references.has(reference) }
    }
  }

  claim every i in 1..result.held.size { result.held[i - 1].address < result.held[i].address }
  claim terminates

  var words = @stale_words(roots)
  words.sort_by_int(word => word.target)

  starts = Starts.new(@layout.blocks)
  var held = List<HeldBlock>(), from: Size = 0
  while from < words.size {
    decreases words.size - from

    // Each entry is right so far, and no word has been left out.
    invariant from <= words.size and every entry in held { @explains(entry, roots) }
    invariant every i in 0..from { @is_named_in(held, words[i]) }
    invariant if held.last() is some(last) and from < words.size {
      last.address + last.size <= @options.base + words[from].target
    }

    entry = @first_held(words[from..], starts)
    proof entry_is_right(self, roots, entry, words[from..])
    from += entry.references.size
    held.push(entry)
  }

  proof all_are_named(self, roots, held, words)
  Report { held }
}

// The roots' positions count as coming after memory. Words that have the same target come in the
// order that a report gives them.
fn Heap.stale_words(self, roots: [u64]) -> List<StaleWord> {
  claim @lists_stale(result, roots)

  base = @options.base
  var in_blocks = Lister {}, in_roots = Lister {}
  scan.live_blocks(@memory, @layout.blocks, base, :every_reference, edit in_blocks, @plan)
  scan.roots(roots, @layout.blocks, base, :every_reference, edit in_roots, @plan)
  (offsets, indexes) = (in_blocks.positions, in_roots.positions)
  proof positions_are_stale(self, roots, in_blocks, in_roots)

  var words = List<StaleWord>()
  words.reserve_exact(offsets.size + indexes.size)
  for done, offset in offsets {
    invariant @has_listed(words, roots, offsets[..done], [])

    prove offsets.has(offset)
    words.push(StaleWord { position: offset, target: Size(@memory.load_le64(offset) - base) })
  }

  for done, index in indexes {
    invariant @has_listed(words, roots, offsets, indexes[..done])

    words.push(StaleWord { position: @memory.size + index, target: Size(roots[index] - base) })
  }

  words
}

// Lists just where each reference is, since a list that grows can take three times its room.
type Lister { positions: List<Size> = [], noted: Noted = Noted {} }
  claim every position: Size {
    @positions.has(position) == any word in @noted.words { word.position == position }
  }

Lister is scan.Finder {
  spec fn has_noted(self, position: Size, target: Size) -> Bool { @noted.has(position, target) }

  spec fn limit(self) -> Int { 1 << 56 }

  fn note(edit self, word: StaleWord) {
    @positions.push(word.position)
    @noted.add(word)
  }
}

// Describes the block that the first word points at. Its list is made once, with no room to spare.
fn Heap.first_held(self, words: [StaleWord], starts: Starts) -> HeldBlock {
  proved require starts.is_for(@layout.blocks) and words.size > 0
  proved require every word in words { @can_name(word) }
  proved require every word in words { words[0].target <= word.target }
  claim @names_first(result, words)

  block = @describe(@layout.blocks.block_around(words[0].target / granule_bytes))
  end = Int(block.address - @options.base) + block.size
  count = words.find_where(word => word.target >= end) else words.size
  references = words[..count].map(word => @reference_for(word, starts))
  HeldBlock { address: block.address, size: block.size, references }
}

inline fn Heap.reference_for(self, word: StaleWord, starts: Starts) -> Reference {
  proved require starts.is_for(@layout.blocks) and @can_name(word)
  claim @names(result, word)

  (position, target) = (word.position, @options.base + u64(word.target))
  if position >= @memory.size {
    return Reference { holder: :root(position - @memory.size), target }
  }

  start = starts.find(@layout.blocks, position / granule_bytes)
  Reference { holder: :block(@address_of(start), position - start * granule_bytes), target }
}

Holder is Shown {
  fn text(self) -> Text {
    match self {
      :root(index) => "root {index}"
      :block(address, offset) => "byte {offset} of block {hex(address)}"
    }
  }
}

Report is Shown {
  fn text(self) -> Text {
    if @held.is_empty() { return "nothing points at a freed block" }

    var lines = List<Text>()
    for block in @held {
      lines.push("freed block {hex(block.address)} ({block.size} bytes) is held by")
      for reference in block.references {
        lines.push("  {reference.holder}, which points at {hex(reference.target)}")
      }
    }

    lines.join("\n")
  }
}
