// Where each record is in a file that's all in one layout.
import ./amount { Width }

pub const max_file_size = 1 << 56

pub type Section = header | body | trailer

type Length = Int where 0 <= it <= amount.max_width

// The size of a record in each section, which is 0 if the layout has no such section.
pub data Sizes { header: Length = 0, body: Width, trailer: Length = 0 }

// `count` includes the header and the trailer.
pub data Geometry { sizes: Sizes, count: Size }
  where sizes.least_count() <= count, sizes.file_size(count) <= max_file_size

pub fn Sizes.of(self, section: Section) -> Length {
  match section {
    :header => @header
    :body => @body
    :trailer => @trailer
  }
}

fn Sizes.least_count(self) -> Size { Int(@header > 0) + Int(@trailer > 0) }

pub fn Sizes.file_size(self, count: Size) -> i128 {
  i128(count - @least_count()) * @body + @header + @trailer
}

// Returns true if `other` has the same sections, and none has shorter records.
pub fn Sizes.can_grow_to(self, other: Sizes) -> Bool {
  @header <= other.header
    and @body <= other.body
    and @trailer <= other.trailer
    and (@header == 0) == (other.header == 0)
    and (@trailer == 0) == (other.trailer == 0)
}

// Returns none unless a file of this size is a header, whole body records and a trailer.
pub fn Sizes.divide(self, file_size: Size) -> Geometry? {
  claim if result is some(found) { found.sizes == self and @file_size(found.count) == file_size }
  claim every other: Geometry {
    if other.sizes == self and other.file_size() == file_size { result == other }
  }

  body_bytes = file_size - @header - @trailer
  if body_bytes < 0 or body_bytes % @body != 0 { return none }
  Geometry { sizes: self, count: body_bytes / @body + @least_count() }
}

pub fn Geometry.file_size(self) -> Size { Int(@sizes.file_size(@count)) }
pub fn Geometry.body_count(self) -> Size { @count - @sizes.least_count() }
fn Geometry.first_in_body(self) -> Size { Int(@sizes.header > 0) }

pub fn Geometry.section(self, index: Int) -> Section {
  if index == 0 and @sizes.header > 0 { return :header }
  if index == @count - 1 and @sizes.trailer > 0 { :trailer } else { :body }
}

// Returns the index of the first record in this record's section.
pub fn Geometry.first_in_section(self, index: Int) -> Int {
  if @section(index) is :body { @first_in_body() } else { index }
}

// Returns the index after the last record in this record's section.
pub fn Geometry.end_of_section(self, index: Size) -> Int {
  if @section(index) is :body { @first_in_body() + @body_count() } else { index + 1 }
}

pub fn Geometry.size_of(self, index: Int) -> Width { @sizes.of(@section(index)) }

// Returns the offset of a record, or the file's size if the index is past the last.
pub fn Geometry.start(self, index: Size) -> Size {
  if index >= @count { return @file_size() }
  if index == 0 { return 0 }
  @sizes.header + (index - @first_in_body()) * @sizes.body
}

// Returns the index of the record that has the byte at this offset.
pub fn Geometry.index_at(self, offset: Size) -> Size {
  require offset < @file_size()

  if offset < @sizes.header { return 0 }
  if offset >= @file_size() - @sizes.trailer { return @count - 1 }
  @first_in_body() + (offset - @sizes.header) / @sizes.body
}

// The record with this index, in a file's contents.
pub spec fn Geometry.record(self, contents: [u8], index: Size) -> [u8] {
  (start, end) = (@start(index), @start(index) + @size_of(index))
  if end > contents.size { [] } else { contents[start..end] }
}

// The records fill the file in order, with no gap or overlap.
pub proof fn records_adjoin(geometry: Geometry, index: Size) {
  require index < geometry.count
  claim geometry.start(0) == 0 and geometry.start(geometry.count) == geometry.file_size()
  claim geometry.start(index + 1) == geometry.start(index) + geometry.size_of(index)
}

// A section's records follow one another at even steps, so a batch that starts at the right place
// has each record at its own.
pub proof fn section_is_even(geometry: Geometry, first: Size, count: Size) {
  require first < geometry.count, first + count <= geometry.end_of_section(first)
  claim geometry.start(first + count) == geometry.start(first) + count * geometry.size_of(first)
  claim every index in first..first + count { geometry.section(index) == geometry.section(first) }
}
