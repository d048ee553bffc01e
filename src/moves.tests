// A byte of a toy file, which says what record it's part of.
type Cell = free | old_form(Int) | new_form(Int)

fn expect_every_record(shape: Shape, progress: Progress, file: [Cell], journal: [Cell]) {
  for index in 0..shape.count {
    (old_cells, new_cells) = (
      List.filled(shape.old_size, Cell.old_form(index)),
      List.filled(shape.new_size, Cell.new_form(index)),
    )
    match shape.locate(progress, index) {
      :unmoved(at) => expect file[at..].first_items(shape.old_size) == old_cells
      :in_journal(at) => expect journal[at..].first_items(shape.old_size) == old_cells
      :moved(at) => expect file[at..].first_items(shape.new_size) == new_cells
    }
  }
}

fn convert_toy_file(shape: Shape, capacity: Width) {
  var file = List.filled(shape.new_file_size(), Cell.free), journal = List<Cell>()
  for at in 0..shape.old_file_size() { file[at] = :old_form(at / shape.old_size) }

  var progress = Progress { pending: shape.count }
  while progress.next_batch(capacity) is some(batch) {
    expect batch.count() <= capacity
    (start, end) = (batch.first * shape.new_size, batch.end * shape.new_size)
    expect shape.overlaps(batch)
      == file[start..end].any(cell => cell is :old_form(index) and batch.first <= index < batch.end)
    if shape.overlaps(batch) {
      journal = copy file[batch.first * shape.old_size..batch.end * shape.old_size]
      progress = Progress { pending: batch.end, journaled: batch.count() }
      expect progress.next_batch(capacity) == batch
    }

    for at in start..end { file[at] = :new_form(at / shape.new_size) }
    expect_every_record(shape, progress, file, journal)
    progress = Progress { pending: batch.first }
    expect_every_record(shape, progress, file, journal)
  }

  expect file.all(cell => cell is :new_form(_))
}

test "in every small file, each record can be found before and after each write" {
  for count in 0..=9 {
    for old_size in 1..=4 {
      for new_size in old_size..=9 {
        for capacity in 1..=4 {
          convert_toy_file(Shape { count, old_size, new_size }, capacity)
        }
      }
    }
  }
}
