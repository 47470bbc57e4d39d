// Notices a program that loads records into buffers and trims them, and spaces its buffers out.
// Positions and sizes here count granules.
//
// If such buffers were side by side, each stretch that a sweep gave back would be just too short
// for another. So each gets a lane of its own, which has free room behind it. After a sweep, the
// next buffer goes right behind the record at a lane's front. What's left at the end of a lane is
// less than a buffer, so three quarters of it are filled.

import ./bitmap
import ./blocks { Span, granule_bytes }
import ./layout { Layout }

const buffers_per_lane = 4

// Lanes don't make a sweep due until this many buffers have been trimmed.
const least_trimmed = 8

// A run is a series of requests of one size.
pub type Loading {
  // The block that the last request got, before any trim.
  newest: Span = Span { from: 0, to: 0 },
  // Four times what the run's latest blocks have had trimmed off, less their sizes. So it grows
  // while they lose over a quarter. It's of no use once `is_on` is set.
  waste: Int where -(1 << 56) <= it <= 1 << 60 = 0,
  // The rest of this run's requests are buffers.
  pub readonly is_on: Bool = false,
  // How many buffers have been trimmed since the last sweep ended, while there were lanes.
  trimmed: Size = 0,
  // Where to look for the next lane. It's none if the last buffer found none.
  next_from: Size? = 0,
}

pub fn Loading.new() -> Loading {
  claim not result.is_on

  Loading {}
}

pub inline fn Loading.note_request(edit self, block: Span) {
  claim old @is_on or not @is_on

  is_same_size = block.size() == @newest.size()
  @waste = (if is_same_size { max(@waste, 0) } else { 0 }) - block.size()
  @is_on &= is_same_size
  @newest = block
}

// Lanes aren't used until they're sure to be needed, since they spread the records out.
pub fn Loading.note_trim(edit self, cut_off: Span) {
  if not @newest.from < cut_off.from < @newest.to { return }

  waste = @waste + buffers_per_lane * cut_off.size()
  if waste > 2 * buffers_per_lane * @newest.size() { @is_on = true } else { @waste = waste }
  if @is_on and @next_from is not none and cut_off.to == @newest.to { @trimmed += 1 }
}

pub fn Loading.note_sweep(edit self) {
  claim @is_on == old @is_on

  (@trimmed, @next_from) = (0, 0)
}

// It's better to use the lanes again than to add more. Either they're twice as long as a batch, or
// they're as long as the rest of the heap, which a stepped sweep will need.
pub fn Loading.wants_sweep(self, batch_bytes: Int, capacity: Size) -> Bool {
  claim @is_on or not result

  if not @is_on or @trimmed < least_trimmed { return false }

  lanes = i128(@trimmed) * (buffers_per_lane * @newest.size())
  lanes * granule_bytes >= 2 * i128(batch_bytes) or lanes >= capacity - @newest.from
}

// The request is for a buffer, and the lanes have just run out.
pub fn Loading.is_out_of_lanes(self, layout: Layout, size: Size) -> Bool {
  claim @is_on or not result

  @is_buffer(size) and @next_from is some(start) and first_lane(layout, start, size) is none
}

// Does what Layout.place does, but a buffer goes in a lane if there is one.
pub inline fn Loading.place(edit self, edit layout: Layout, size: Size) -> Size? {
  require size > 0
  claim layout.has_placed(old layout, result, size) and @is_on == old @is_on
  claim if result is none { not layout.has_room(size) }

  if @is_buffer(size) and @next_from is some(start) {
    @next_from = first_lane(layout, start, size)
    if @next_from is some(from) {
      layout.place_at(from, size)
      return from
    }
  }

  layout.place(size)
}

inline fn Loading.is_buffer(self, size: Size) -> Bool { @is_on and size == @newest.size() }

// Returns the first place for a buffer from `start` on, beyond the holes. A free stretch that
// follows a quarantined block is taken for the rest of that block's lane.
fn first_lane(layout: Layout, start: Size, size: Size) -> Size? {
  claim if result is some(from) { layout.can_place_at(from, size) }

  now = layout.blocks
  var at = max(start, layout.searched_to())
  loop {
    decreases max(now.top - at, 0)
    invariant at >= layout.searched_to()

    from = now.first_free(at, size) else now.top
    is_behind_buffer = from > 0 and now.is_quarantined(from - 1)
    end = from + size * if is_behind_buffer { buffers_per_lane } else { 1 }
    at = bitmap.first_set(from, min(end, now.top), i => now.used_word(i)) else {
      return if end <= layout.capacity { end - size } else { none }
    }
  }
}
