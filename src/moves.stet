// Where each record is at each point of a conversion, and which ones move next.
//
// Records move in batches, from the end of the file toward its start. A record never moves
// backward, so a batch can't land on the records before it. It can land on itself, though, and then
// it has to be in the journal first.
import ./amount { Width }
import ./record { Conversion }

pub const max_file_size = 1 << 56

pub data Shape { count: Size, old_size: Width, new_size: Width }
  where old_size <= new_size, i128(count) * new_size <= max_file_size

// The first `pending` records haven't been converted, and the last `journaled` of those are in the
// journal.
pub data Progress { pending: Size, journaled: Size = 0 } where journaled <= pending

// The records from `first` up to but not including `end`.
pub data Batch { first: Size, end: Size } where first < end

// The one copy of a record that can be trusted. Each case holds an offset in bytes.
pub type Place = unmoved(Int) | in_journal(Int) | moved(Int)

pub fn Shape.old_file_size(self) -> Size { @count * @old_size }
pub fn Shape.new_file_size(self) -> Size { @count * @new_size }

pub fn Shape.is_for(self, conversion: Conversion) -> Bool {
  @old_size == conversion.from.size and @new_size == conversion.to.size
}

pub fn Batch.count(self) -> Size { @end - @first }

pub fn Shape.locate(self, progress: Progress, index: Size) -> Place {
  require index < @count

  first_journaled = progress.pending - progress.journaled
  if index < first_journaled { return :unmoved(index * @old_size) }
  if index < progress.pending { return :in_journal((index - first_journaled) * @old_size) }
  :moved(index * @new_size)
}

// True if the bytes of the file from `start` up to `end` hold no part of any record's trusted copy.
pub spec fn Shape.is_spare(self, progress: Progress, start: Int, end: Int) -> Bool {
  every index in 0..@count {
    match @locate(progress, index) {
      :unmoved(at) => at + @old_size <= start or end <= at
      :in_journal(_) => true
      :moved(at) => at + @new_size <= start or end <= at
    }
  }
}

// A batch that's in the journal may be half written, so it's always the next.
pub fn Progress.next_batch(self, capacity: Width) -> Batch? {
  // No record is skipped.
  claim (result is none) == (@pending == 0)
  claim if result is some(batch) { batch.end == @pending }

  if @pending == 0 { return none }
  count = if @journaled > 0 { @journaled } else { min(capacity, @pending) }
  Batch { first: @pending - count, end: @pending }
}

// Returns true if writing the batch's new records would overwrite any of its old ones.
pub fn Shape.overlaps(self, batch: Batch) -> Bool {
  require batch.end <= @count
  claim result
    == (max(batch.first * @new_size, batch.first * @old_size)
      < min(batch.end * @new_size, batch.end * @old_size))

  batch.first * @new_size < batch.end * @old_size
}

// A batch's new place is spare if the batch is in the journal, or doesn't overlap itself.
pub proof fn target_is_spare(shape: Shape, progress: Progress, batch: Batch) {
  require batch.end == progress.pending, progress.pending <= shape.count
  require progress.journaled == batch.count() or not shape.overlaps(batch)
  claim shape.is_spare(progress, batch.first * shape.new_size, batch.end * shape.new_size)
}
