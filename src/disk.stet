// General operations on an open file: exact reads, extended attributes and reserving space.
import io
import unix { FileControl, FileInfo }
import ./geometry { Geometry }
import ./refusal { Refusal }

const zeros_per_write = 1 << 20

pub fn set_size(edit buffer: List<u8>, size: Size) {
  buffer.grow_to(size, 0)
  buffer.truncate(size)
}

pub fn has_name(file: io.File, path: Path) -> Bool fails io.Error {
  own = file.stat()
  io.stat(path) is some(named) and named.is_same_file(own)
}

// Fills `buffer` from a part of the file that's known to exist.
pub fn read_into(file: io.File, at: Int, edit buffer: [u8]) fails io.Error {
  if file.read_at(at, edit buffer) != buffer.size { fail file.error(:changed) }
}

pub fn read_range(file: io.File, at: Int, size: Int) -> List<u8> fails io.Error {
  file.read_exact(at, size) else fail file.error(:changed)
}

pub fn read_record(file: io.File, geometry: Geometry, index: Size) -> List<u8> fails io.Error {
  require index < geometry.count

  read_range(file, geometry.start(index), geometry.size_of(index))
}

// Returns no bytes if the file has no such attribute.
pub fn read_attribute(file: io.File, name: Str) -> List<u8> fails io.Error {
  match FileInfo.get_attribute(file.handle, name) {
    :ok(value) => value
    :failed(:missing | :unsupported) => []
    :failed(reason) => fail file.error(reason)
  }
}

pub fn write_attribute(file: io.File, name: Str, value: Str) fails io.Error {
  if FileControl.set_attribute(file.handle, name, value) is :failed(reason) {
    fail file.error(reason)
  }
}

// Space that's only reserved reads as zeros. Anything else there was added by another program, and
// mustn't be overwritten or cut off.
pub fn refuse_if_added_to(file: io.File, own_size: Size) {
  file.read_with(at: own_size, piece => {
    if piece.any(byte => byte != 0) { fail Refusal.added_to(own_size) }
  })
}

spec fn is_written(file: io.File, offset: Int) -> Bool {
  any io.File.write_at(written, at, bytes) returned _ {
    written.name == file.name and at <= offset < at + bytes.size
  }
}

pub fn write_zeros(file: io.File, start: Size, end: Size) fails io.Error {
  claim never uses files except [io.File.write_at, io.File.sync]
  claim before io.File.write_at(written, at, bytes) {
    written.name == file.name and start <= at and at + bytes.size <= end
  }

  zeros = List.filled(min(zeros_per_write, max(end - start, 0)), u8(0))
  for at in start..end by zeros_per_write { file.write_at(at, zeros.first_items(end - at)) }
  file.sync()
}

// Grows a file from `old_size` to `new_size`, with disk space behind every byte, even in old holes.
//
// The new part is written once as well as allocated. If the first write to a block fails to sync,
// the block can read as zeros until it's cut off, however often it's written again. That has to
// happen now, while the block holds nothing and can still be cut off.
pub fn reserve(file: io.File, old_size: Size, new_size: Size) {
  // The whole size is allocated, and all of the new part is written and synced.
  claim if succeeds and new_size > 0 {
    any Disk.reserve(_, at, size) returned :done { at == 0 and size == new_size }
  }

  claim if succeeds {
    every offset in old_size..new_size { is_written(file, offset) }
  }

  claim if succeeds {
    after io.File.write_at(_, _, _) returned _ { io.File.sync returned _ }
  }

  // No zero lands on an old record, and none is written before the search for additions.
  claim never uses files except [files.read, Disk.reserve, io.File.write_at, io.File.sync]
  claim before io.File.write_at(_, at, bytes) {
    old_size <= at and at + bytes.size <= new_size and refuse_if_added_to(_, old_size) returned _
  }

  if new_size == 0 { return }
  if Disk.reserve(file.handle, 0, new_size) is :failed(reason) { fail file.error(reason) }
  refuse_if_added_to(file, old_size)
  write_zeros(file, old_size, new_size)
}
