// Names whoever still points at a quarantined block.

part of quarantine

// Where a reference is kept: at an index of the roots, or at an offset in a live block.
pub type Holder = root(index: Size) | block(address: Address, offset: Size)

pub data Reference { holder: Holder, target: Address }

// The references are in order of target. Ties are in the order that a sweep reads them, which is
// live blocks by address, and then roots.
pub data HeldBlock { address: Address, size: Size, references: List<Reference> }

// The blocks are in order of address.
pub data Report { held: List<HeldBlock> }

// Lists the quarantined blocks that a sweep would hold now, each with every reference to it. It
// does its own scan, so that sweeps don't have to spend time or memory on names.
pub fn Heap.report(self, roots: [u64]) -> Report {
  var held = List<HeldBlock>(), references = @references(roots)
  references.sort_by(reference => reference.target)
  for reference in references {
    if edit held.last() is some(last) and reference.target < last.address + u64(last.size) {
      last.references.push(reference)
    } else {
      block = @block_at(reference.target) else panic("a scan only finds references to blocks")
      held.push(HeldBlock { address: block.address, size: block.size, references: [reference] })
    }
  }

  Report { held }
}

fn Heap.references(self, roots: [u64]) -> List<Reference> {
  base = @options.base
  var in_blocks = scan.Found {}, in_roots = scan.Found {}
  scan.live_blocks(@memory, @layout.blocks, base, edit in_blocks, @plan)
  scan.roots(roots, @layout.blocks, base, edit in_roots, @plan)

  // Finding a block's ends takes time in proportion to its size, so the last ones are kept. The
  // scan starts again from the bottom of the heap for each window.
  var references = List<Reference>(), block = Span { from: 0, to: 0 }
  for (offset, target) in in_blocks.pairs {
    at = offset / granule_bytes
    if not block.from <= at < block.to { block = @layout.blocks.block_around(at) }
    holder = Holder.block(@address_of(block.from), offset - block.from * granule_bytes)
    references.push(Reference { holder, target: base + u64(target) })
  }

  for (index, target) in in_roots.pairs {
    references.push(Reference { holder: :root(index), target: base + u64(target) })
  }

  references
}

Holder is Shown {
  fn text(self) -> Text {
    match self {
      :root(index) => "root {index}"
      :block(address, offset) => "byte {offset} of block {hex(address)}"
    }
  }
}

Report is Shown {
  fn text(self) -> Text {
    if @held.is_empty() { return "nothing points at a freed block" }

    var lines = List<Text>()
    for block in @held {
      lines.push("freed block {hex(block.address)} ({block.size} bytes) is held by")
      for reference in block.references {
        lines.push("  {reference.holder}, which points at {hex(reference.target)}")
      }
    }

    lines.join("\n")
  }
}
