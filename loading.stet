// Notices a program that loads records into buffers and trims them. It decides which requests get
// one of layout.stet's lanes, and when those call for a sweep. Positions and sizes count granules.

import ./blocks { Span, granule_bytes }
import ./layout { Layout, buffers_per_lane }

// Lanes don't make a sweep due until this many buffers have been trimmed.
const least_trimmed = 8

// A run is a series of requests of one size.
pub type Loading {
  // The block that the last request got, before any trim.
  newest: Span = Span { from: 0, to: 0 },
  // How much more the run may lose before lanes begin. Requests add to it, and trims draw on it.
  allowance_bytes: Int where 0 <= it <= 1 << 62 = 0,
  // A trim was more than that, so the rest of this run's requests are buffers.
  pub readonly is_on: Bool = false,
  lanes: Lanes = Lanes {},
}

// How lanes have been used since the last sweep ended.
type Lanes {
  // The next is looked for from here on.
  latest: Size = 0,
  // How many buffers have been trimmed in them.
  trimmed: Size = 0,
  // A buffer went without one, so the others do too, and don't each call for a sweep.
  are_given_up: Bool = false,
}

pub fn Loading.new() -> Loading {
  claim not result.is_on

  Loading {}
}

// Lanes spread the records out, so they aren't used until they're sure to be needed. A run may lose
// a quarter of each block, and two blocks more. It can't save up more than those two.
pub inline fn Loading.note_request(edit self, block: Span) {
  claim old @is_on or not @is_on

  is_same_run = block.size() == @newest.size()
  block_bytes = block.size() * granule_bytes
  saved = if is_same_run { min(@allowance_bytes, 2 * block_bytes) } else { 2 * block_bytes }
  @allowance_bytes = saved + block_bytes / 4
  @is_on &= is_same_run
  @newest = block
}

// Only a trim of the newest block counts.
pub fn Loading.note_trim(edit self, cut_off: Span) {
  if not @newest.from < cut_off.from < @newest.to { return }

  lost_bytes = cut_off.size() * granule_bytes
  if lost_bytes > @allowance_bytes { @is_on = true } else { @allowance_bytes -= lost_bytes }

  is_first_trim = cut_off.to == @newest.to
  if @uses_lanes() and is_first_trim { @lanes.trimmed += 1 }
}

pub fn Loading.note_sweep(edit self) {
  claim @is_on == old @is_on

  @lanes = Lanes {}
}

// It's better to use the lanes again than to add more. Either they're twice as long as a batch, or
// they're as long as the rest of the heap, which a stepped sweep will need.
pub fn Loading.wants_sweep(self, batch_bytes: Int, capacity: Size) -> Bool {
  claim @is_on or not result

  if not @is_on or @lanes.trimmed < least_trimmed { return false }

  length = i128(@lanes.trimmed) * (buffers_per_lane * @newest.size())
  length * granule_bytes >= 2 * i128(batch_bytes) or length >= capacity - @newest.from
}

// A request of this size should have a lane, but there's none for it.
pub fn Loading.lacks_lane(self, layout: Layout, size: Size) -> Bool {
  claim @is_on or not result

  @wants_lane(size) and layout.first_lane(@lanes.latest, size) is none
}

// Puts a block in a lane if it should have one and there is one, and otherwise wherever it fits.
pub inline fn Loading.place(edit self, edit layout: Layout, size: Size) -> Size? {
  require size > 0
  claim layout.has_placed(old layout, result, size) and @is_on == old @is_on
  claim if result is none { not layout.has_room(size) }

  if @wants_lane(size) {
    if layout.place_in_lane(@lanes.latest, size) is some(from) {
      @lanes.latest = from
      return from
    }

    @lanes.are_given_up = true
  }

  layout.place(size)
}

inline fn Loading.wants_lane(self, size: Size) -> Bool { @uses_lanes() and size == @newest.size() }

inline fn Loading.uses_lanes(self) -> Bool { @is_on and not @lanes.are_given_up }
