// A byte of a toy file, which says what record it's part of.
type Cell = free | old_form(Int) | new_form(Int)

fn cells(geometry: Geometry, first: Int, end: Int, cell: fn(Int) -> Cell) -> List<Cell> {
  var run = List<Cell>()
  for index in first..end { run.grow_by(geometry.size_of(index), cell(index)) }
  run
}

fn old_form(shape: Shape, first: Int, end: Int) -> List<Cell> {
  cells(shape.from, first, end, index => :old_form(index))
}

fn new_form(shape: Shape, first: Int, end: Int) -> List<Cell> {
  cells(shape.to, first, end, index => :new_form(index))
}

fn expect_every_record(shape: Shape, progress: Progress, file: [Cell], journal: [Cell]) {
  for index in 0..shape.count() {
    (old_cells, new_cells) = (old_form(shape, index, index + 1), new_form(shape, index, index + 1))
    match shape.locate(progress, index) {
      :unmoved(at) => expect file[at..].first_items(old_cells.size) == old_cells
      :in_journal(at) => expect journal[at..].first_items(old_cells.size) == old_cells
      :moved(at) => expect file[at..].first_items(new_cells.size) == new_cells
    }
  }
}

fn convert_toy_file(shape: Shape, capacity: Width) {
  var file = old_form(shape, 0, shape.count()), journal = List<Cell>()
  file.grow_to(shape.new_file_size(), :free)

  var progress = Progress { pending: shape.count() }
  while shape.next_batch(progress, capacity) is some(batch) {
    expect batch.count() <= capacity
    (start, end) = (shape.to.start(batch.first), shape.to.start(batch.end))
    expect shape.overlaps(batch)
      == file[start..end].any(cell => cell is :old_form(index) and batch.first <= index < batch.end)
    if shape.overlaps(batch) {
      journal = copy file[shape.from.start(batch.first)..shape.from.start(batch.end)]
      progress = Progress { pending: batch.end, journaled: batch.count() }
      expect shape.next_batch(progress, capacity) == batch
    }

    file[start..end].copy_from(new_form(shape, batch.first, batch.end))
    expect_every_record(shape, progress, file, journal)
    progress = Progress { pending: batch.first }
    expect_every_record(shape, progress, file, journal)
  }

  expect file.all(cell => cell is :new_form(_))
}

test "in every small file, each record can be found before and after each write" {
  for count in 0..=9 {
    for old_size in 1..=4 {
      for new_size in old_size..=9 {
        for capacity in 1..=4 {
          convert_toy_file(
            Shape(count, Sizes { body: old_size }, Sizes { body: new_size }),
            capacity,
          )
        }
      }
    }
  }
}

test "so can a header and a trailer, whatever their lengths" {
  lengths = [(0, 0), (1, 1), (1, 2), (1, 20), (3, 3), (9, 9), (9, 10), (9, 30)]
  (header, trailer) = (each(lengths), each(lengths))
  for (old_body, new_body) in [(1, 1), (1, 5), (3, 3), (3, 4)] {
    from = Sizes { header: header.0, body: old_body, trailer: trailer.0 }
    to = Sizes { header: header.1, body: new_body, trailer: trailer.1 }
    for count in Int(header.0 > 0) + Int(trailer.0 > 0)..=7 {
      for capacity in 1..=4 { convert_toy_file(Shape(count, from, to), capacity) }
    }
  }
}
