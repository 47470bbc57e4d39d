// An index that finds where any granule's block starts, in a time that doesn't depend on its size.

import ./blocks { Blocks }

const page_granules = 1024

// For each page, where the block starts that its first granule is in.
pub type Starts { of_page: List<Size> }

pub spec fn Starts.is_for(self, blocks: Blocks) -> Bool {
  @of_page.size * page_granules >= blocks.top
    and every page, start in @of_page { start == blocks.start_of(page * page_granules) }
}

pub fn Starts.new(blocks: Blocks) -> Starts {
  claim result.is_for(blocks)

  var of_page = List<Size>(), start: Size = 0
  for page in 0..blocks.top.ceil_div(page_granules) {
    invariant of_page.size == page and start == blocks.start_of(page * page_granules)

    // The earlier pages are finished.
    invariant every done, earlier in of_page { earlier == blocks.start_of(done * page_granules) }

    of_page.push(start)
    from = page * page_granules + 1
    start = blocks.last_start(from, from + page_granules) else start
  }

  Starts { of_page }
}

pub fn Starts.find(self, blocks: Blocks, at: Size) -> Size {
  proved require @is_for(blocks) and at < blocks.top
  claim result == blocks.start_of(at)

  page = at / page_granules
  blocks.last_start(page * page_granules, at + 1) else @of_page[page]
}
