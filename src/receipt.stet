// What a converted file keeps once its journal is removed. A run can be killed just after the
// removal, and without a receipt the next run, or a lookup, would take the records for old ones.
//
// It's an extended attribute, which stays when another file is written over this one. So it
// describes the converted file, and only holds until that's changed.
import io
import unix { FileControl }
import xxh
import ./disk
import ./fingerprint
import ./geometry { Geometry }
import ./protection
import ./record { Conversion }

const attribute_name = "user.widen.receipt"

// The sample shows a change that comes too soon to alter the time, or that puts the time back.
fn describe(file: io.File, stat: io.Stat, conversion: Conversion) -> Text fails io.Error {
  sample = disk.read_range(file, 0, min(stat.size, fingerprint.sample_size))
  "{fingerprint.layouts_checksum(conversion)} {stat.size} {stat.modified} {xxh.xxh64(sample)}"
}

// Durably says that the file was converted when it had this `stat`. Returns false if the file
// system or this user's rights rule that out.
pub fn leave(file: io.File, stat: io.Stat, conversion: Conversion) -> Bool fails io.Error {
  claim never uses files except [files.read, FileControl.set_attribute, io.File.sync]
  claim if succeeds and result {
    io.File.sync returned _
      and after FileControl.set_attribute returned _ { io.File.sync returned _ }
  }

  text = describe(file, stat, conversion)
  _ = protection.try_change(() => protection.write_attribute(file, attribute_name, text))
  file.sync()
  protection.read_attribute(file, attribute_name) == text.bytes
}

// Returns where the new records are, if the file is still as this conversion left it.
pub fn find(file: io.File, conversion: Conversion) -> Geometry? fails io.Error {
  claim never uses files except [files.read]
  claim if succeeds and result is some(found) { found.sizes == conversion.to.sizes }

  kept = protection.read_attribute(file, attribute_name)
  if kept.is_empty() { return none }
  stat = file.stat()
  if kept != describe(file, stat, conversion).bytes { return none }
  conversion.to.sizes.divide(stat.size)
}
