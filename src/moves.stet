// Where each record is at each point of a conversion, and which ones move next.
//
// Records move in batches, from the end of the file toward its start. A record never moves
// backward, so a batch can't land on the records before it. It can land on itself, though, and then
// it has to be in the journal first. The header and the trailer are batches of their own, so a
// batch's records all have one size.
import bytes { Bytes }
import ./amount { Width }
import ./geometry { Geometry, Sizes }
import ./record { Conversion }

// The file before the conversion, and after it.
pub data Shape { from: Geometry, to: Geometry }
  where from.count == to.count, from.sizes.can_grow_to(to.sizes)

pub Shape is Bytes {
  version = 2

  fn upgrade(take earlier: ShapeV1) -> Shape {
    Shape(earlier.count, Sizes { body: earlier.old_size }, Sizes { body: earlier.new_size })
  }
}

// What journals held before a file could have a header or a trailer.
data ShapeV1 { count: Size, old_size: Width, new_size: Width }
  where old_size <= new_size, i128(count) * new_size <= geometry.max_file_size

pub ShapeV1 is Bytes

// The first `pending` records haven't been converted, and the last `journaled` of those are in the
// journal.
pub data Progress { pending: Size, journaled: Size = 0 } where journaled <= pending

// The records from `first` up to but not including `end`.
pub data Batch { first: Size, end: Size } where first < end

// The one copy of a record that can be trusted. Each case holds an offset in bytes.
pub type Place = unmoved(Int) | in_journal(Int) | moved(Int)

pub fn Shape.new(count: Size, from: Sizes, to: Sizes) -> Shape {
  Shape { from: Geometry { sizes: from, count }, to: Geometry { sizes: to, count } }
}

pub fn Shape.count(self) -> Size { @from.count }
pub fn Shape.old_file_size(self) -> Size { @from.file_size() }
pub fn Shape.new_file_size(self) -> Size { @to.file_size() }

pub fn Shape.is_for(self, conversion: Conversion) -> Bool {
  @from.sizes == conversion.from.sizes and @to.sizes == conversion.to.sizes
}

// Returns true if the records from `first` up to `end` exist, and are all in one section.
pub fn Shape.has_run(self, first: Size, end: Size) -> Bool {
  end <= @count() and (first == end or @from.first_in_section(end - 1) <= first)
}

pub fn Batch.count(self) -> Size { @end - @first }

pub fn Progress.first_journaled(self) -> Size { @pending - @journaled }

pub fn Shape.locate(self, progress: Progress, index: Size) -> Place {
  require index < @count()

  first_journaled = progress.first_journaled()
  if index < first_journaled { return :unmoved(@from.start(index)) }
  if index < progress.pending {
    return :in_journal(@from.start(index) - @from.start(first_journaled))
  }

  :moved(@to.start(index))
}

// True if the bytes of the file from `start` up to `end` hold no part of any record's trusted copy.
pub spec fn Shape.is_spare(self, progress: Progress, start: Int, end: Int) -> Bool {
  opaque
  every index in 0..@count() {
    match @locate(progress, index) {
      :unmoved(at) => at + @from.size_of(index) <= start or end <= at
      :in_journal(_) => true
      :moved(at) => at + @to.size_of(index) <= start or end <= at
    }
  }
}

// A batch that's in the journal may be half written, so it's always the next.
pub fn Shape.next_batch(self, progress: Progress, capacity: Width) -> Batch? {
  require @has_run(progress.first_journaled(), progress.pending)

  // No record is skipped.
  claim (result is none) == (progress.pending == 0)
  claim if result is some(batch) {
    batch.end == progress.pending and @has_run(batch.first, batch.end)
  }

  end = progress.pending
  if end == 0 { return none }
  if progress.journaled > 0 { return Batch { first: progress.first_journaled(), end } }
  Batch { first: max(end - capacity, @from.first_in_section(end - 1)), end }
}

// Returns true if writing the batch's new records would overwrite any of its old ones.
pub fn Shape.overlaps(self, batch: Batch) -> Bool {
  require batch.end <= @count()
  claim result
    == (max(@to.start(batch.first), @from.start(batch.first))
      < min(@to.start(batch.end), @from.start(batch.end)))

  @to.start(batch.first) < @from.start(batch.end)
}

proof fn never_moves_backward(shape: Shape, index: Size) {
  claim shape.from.start(index) <= shape.to.start(index)
}

// A batch's new place is spare if the batch is in the journal, or doesn't overlap itself.
pub proof fn target_is_spare(shape: Shape, progress: Progress, batch: Batch, size: Int) {
  require batch.end == progress.pending, shape.has_run(batch.first, batch.end)
  require size == batch.count() * shape.to.sizes.of(shape.from.section(batch.first))
  require progress.journaled == batch.count() or not shape.overlaps(batch)
  claim shape.is_spare(progress, shape.to.start(batch.first), shape.to.start(batch.first) + size)

  never_moves_backward(shape, batch.first)
}
