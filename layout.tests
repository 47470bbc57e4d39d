// Fills a layout with blocks of these sizes, and quarantines those at the indexes in `freed`.
fn filled(capacity: Size, sizes: [Size], freed: [Size]) -> Layout {
  var layout = Layout.new(capacity)
  starts = sizes.map(size => layout.place(size) else panic("the test leaves room"))
  for i in freed { _ = layout.quarantine(starts[i]) }
  layout
}

fn keeping_all_but(from: Size, to: Size) -> Bitmap {
  var kept = Bitmap.new(512)
  kept.set_range(0, from)
  kept.set_range(to, 512)
  kept
}

test "a part of the quarantine can be released, from the front of a long block on" {
  var layout = filled(512, [10, 200, 1, 5, 1, 20], [1, 2, 3, 4])
  expect layout.release_part(10, 192, 217, keeping_all_but(10, 211), 512) == 201
  for at in 0..237 { expect layout.blocks.is_in_block(at) == not 10 <= at < 211 }

  layout.catch_up()
  expect layout.blocks.top == 237 and layout.place(201) == 10
}

test "a request finds stretches that were released behind the search, before it's refused" {
  var layout = filled(64, [8, 8, 8, 40], [0, 1, 2])
  _ = layout.release_part(0, 0, 64, keeping_all_but(8, 16), 64)
  expect layout.place(9) is none and layout.place(2) == 8

  _ = layout.release_part(0, 0, 64, keeping_all_but(16, 24), 64)
  expect layout.place(2) == 10 and layout.place(13) is none and layout.place(12) == 12
}

test "releasing the last block lowers the top past the holes below it" {
  var layout = filled(128, [8, 8, 48], [1, 2])
  _ = layout.release_part(0, 0, 64, keeping_all_but(8, 16), 64)
  layout.catch_up()
  expect layout.place(2) == 8

  _ = layout.release_part(0, 0, 64, keeping_all_but(16, 64), 10)
  expect layout.blocks.top == 10 and layout.place(100) == 10 and layout.place(2) == 110
}
