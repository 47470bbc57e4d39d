// Terms and lemmas for the claims in report.stet.

part of quarantine

// The reference stands for what the scan noted of the word at `position` in memory.
spec fn Heap.names_link(self, reference: Reference, position: Size, target: Size) -> Bool {
  reference.target == @options.base + target
    and reference.holder is :block(address, offset)
    and address == @options.base + @layout.blocks.start_of(position / granule_bytes) * granule_bytes
    and address + offset == @options.base + position
}

spec fn Heap.names(self, reference: Reference, word: StaleWord) -> Bool {
  if word.position < @memory.size {
    @names_link(reference, word.position, word.target)
  } else {
    reference.target == @options.base + word.target
      and reference.holder is :root(index)
      and index == word.position - @memory.size
  }
}

spec fn Heap.is_named_in(self, held: [HeldBlock], word: StaleWord) -> Bool {
  any entry in held {
    any reference in entry.references { @names(reference, word) }
  }
}

spec fn Heap.is_stale_word(self, word: StaleWord, roots: [u64]) -> Bool {
  StaleWord { position, target } = word
  if position < @memory.size {
    scan.is_stale_link(@memory, @layout.blocks, @options.base, position, target)
  } else {
    scan.is_stale_root(roots, @layout.blocks, @options.base, position - @memory.size, target)
  }
}

spec fn Heap.lists_stale(self, words: [StaleWord], roots: [u64]) -> Bool {
  every word: StaleWord { words.has(word) == @is_stale_word(word, roots) }
}

// The words are the stale ones at these offsets in memory, and at these indexes of the roots.
spec fn Heap.has_listed(
  self,
  words: [StaleWord],
  roots: [u64],
  offsets: [Size],
  indexes: [Size],
) -> Bool {
  every word: StaleWord {
    is_listed = if word.position < @memory.size {
      offsets.has(word.position)
    } else {
      indexes.has(Size(word.position - @memory.size))
    }

    words.has(word) == (is_listed and @is_stale_word(word, roots))
  }
}

spec fn Heap.can_name(self, word: StaleWord) -> Bool {
  @layout.blocks.in_quarantine(word.target / granule_bytes)
    and (word.position >= @memory.size or @layout.blocks.is_live(word.position / granule_bytes))
}

// The entry is a quarantined block, and names the first words, for as long as they point into it.
spec fn Heap.names_first(self, entry: HeldBlock, words: [StaleWord]) -> Bool {
  block = Block { address: entry.address, size: entry.size, state: :quarantined }
  count = entry.references.size
  @has(block)
    and 0 < count <= words.size
    and (count == words.size or block.address + block.size <= @options.base + words[count].target)
    and every i in 0..count {
      @names(entry.references[i], words[i]) and block.covers(@options.base + words[i].target, 1)
    }
}

proof fn positions_are_stale(heap: Heap, roots: [u64], links: Lister, others: Lister) {
  spec (base, now) = (heap.options.base, heap.layout.blocks)

  require every position: Size {
    every target: Size {
      links.noted.has(position, target)
          == scan.is_stale_link(heap.memory, now, base, position, target)
        and others.noted.has(position, target)
          == scan.is_stale_root(roots, now, base, position, target)
    }
  }

  claim every position: Size {
    links.positions.has(position)
      == any target: Size { scan.is_stale_link(heap.memory, now, base, position, target) }
  }

  claim every position: Size {
    others.positions.has(position)
      == any target: Size { scan.is_stale_root(roots, now, base, position, target) }
  }

  prove every word in links.noted.words { links.noted.has(word.position, word.target) }

  prove every word in others.noted.words { others.noted.has(word.position, word.target) }
}

proof fn link_means(heap: Heap, roots: [u64], reference: Reference) {
  spec (base, now) = (heap.options.base, heap.layout.blocks)

  claim if reference.holder is :block(address, offset) {
    (position, target) = (address + offset - base, reference.target - base)
    heap.is_stale(reference, roots)
      == (0 <= position < 1 << 56
        and 0 <= target < 1 << 56
        and scan.is_stale_link(heap.memory, now, base, Size(position), Size(target))
        and heap.names_link(reference, Size(position), Size(target)))
  }

  inside_means(heap, reference.target, 1)
  if reference.holder is :block(address, offset) {
    at = (address + offset - base) / granule_bytes

    if address + offset >= base and now.is_live(at) {
      (from, to) = (now.start_of(at), now.end_of(at))
      blocks.joins_make_a_block(now, from, to)
      block = Block {
        address: base + u64(from * granule_bytes),
        size: (to - from) * granule_bytes,
        state: :live,
      }

      prove heap.has(block)
    }
  }
}

proof fn entry_is_right(heap: Heap, roots: [u64], entry: HeldBlock, words: [StaleWord]) {
  require heap.names_first(entry, words), every word in words { heap.is_stale_word(word, roots) }
  claim heap.explains(entry, roots)

  prove every i, reference in entry.references { heap.is_stale(reference, roots) } by {
    prove heap.names(reference, words[i]) and heap.is_stale_word(words[i], roots)
    link_means(heap, roots, reference)
  }
}

proof fn all_are_named(heap: Heap, roots: [u64], held: [HeldBlock], words: [StaleWord]) {
  spec base = heap.options.base

  require heap.lists_stale(words, roots), every word in words { heap.is_named_in(held, word) }

  claim every reference: Reference {
    if heap.is_stale(reference, roots) {
      any entry in held { entry.references.has(reference) }
    }
  } by {
    if heap.is_stale(reference, roots) {
      link_means(heap, roots, reference)
      position = match reference.holder {
        :root(index) => heap.memory.size + index
        :block(address, offset) => address + offset - base
      }

      word = StaleWord { position: Size(position), target: Size(reference.target - base) }
      prove heap.names(reference, word) and words.has(word)
    }
  }
}
