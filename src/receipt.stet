// What says which layout a converted file is in, once it's renamed or its journal is removed.
// Without a receipt, every command would then take the records for old ones.
//
// It's an extended attribute, which stays when another file is written over this one. So it
// describes the converted file, and only holds until that's changed. Its text is five numbers:
//
//     LAYOUTS SIZE MODIFIED SAMPLE NEW_LAYOUT
import io
import unix { FileControl }
import xxh
import ./disk
import ./fingerprint
import ./geometry { Geometry }
import ./layout { Layout }
import ./protection { Protection }
import ./record { Conversion }
import ./refusal { Refusal }
import ./sample

const attribute_name = "user.widen.receipt"

// The checksums of the last conversion's two layouts, and of just its new one.
pub data Receipt { layouts: u64, new_layout: u64? }

pub fn Receipt.new(conversion: Conversion) -> Receipt {
  Receipt {
    layouts: fingerprint.layouts_checksum(conversion),
    new_layout: fingerprint.layout_checksum(conversion.to),
  }
}

// An earlier version of the program left out the new layout. Such a receipt still shows that its
// own conversion is done, but it's never held against a layout or a journal.
fn Receipt.is_from_earlier_version(self) -> Bool { @new_layout is none }

fn Receipt.rules_out_layout(self, layout: Layout) -> Bool {
  not @is_from_earlier_version() and @new_layout != fingerprint.layout_checksum(layout)
}

// Returns true if this is from a conversion that an unfinished journal knows nothing of, given the
// receipt that the journal's own file began with.
pub fn Receipt.rules_out_journal(self, original: Receipt?) -> Bool {
  not @is_from_earlier_version() and original != self
}

// The sample shows a change that comes too soon to alter the time, or that puts the time back.
fn encode(file: io.File, stat: io.Stat, receipt: Receipt) -> Text fails io.Error {
  start = disk.read_range(file, 0, min(stat.size, sample.max_size))
  text = "{receipt.layouts} {stat.size} {stat.modified} {xxh.xxh64(start)}"
  if receipt.new_layout is some(checksum) { "{text} {checksum}" } else { text }
}

// Whether the numbers in the middle are true of the file is for `current` to find out.
fn decode(text: [u8]) -> Receipt? {
  match text.words().list() {
    [layouts, _size, _modified, _sample, new_layout] => Receipt {
      layouts: try layouts.to_u64(),
      new_layout: try new_layout.to_u64(),
    }
    [layouts, _size, _modified, _sample] => Receipt {
      layouts: try layouts.to_u64(),
      new_layout: none,
    }
    else => none
  }
}

// Durably says that the file was converted when it had this `stat`. Returns false if there's no
// room for that, or the file system or this user's rights rule it out.
pub fn leave(file: io.File, stat: io.Stat, receipt: Receipt) -> Bool fails io.Error {
  claim never uses files except [files.read, FileControl.set_attribute, io.File.sync]
  claim if succeeds and result {
    io.File.sync returned _
      and after FileControl.set_attribute returned _ { io.File.sync returned _ }
  }

  text = encode(file, stat, receipt)
  disk.write_attribute(file, attribute_name, text) catch e {
    if e.reason is not :unsupported | :denied | :full | :too_large { fail e }
  }

  file.sync()
  disk.read_attribute(file, attribute_name) == text.bytes
}

// Leaves a receipt on a file that's about to be released, so that it never lacks both that and its
// mark. It gets none if another program has changed its size.
pub fn leave_protected(file: io.File, own_size: Size, receipt: Receipt, given: Protection)
    fails io.Error {
  claim never uses files except [files.read, protection.let_owner_write, leave]

  if given is :read_only(_) { protection.let_owner_write(file) }
  stat = file.stat()
  if stat.size == own_size and leave(file, stat, receipt) { return }

  // If the file keeps no attribute at all, that was said when it was protected.
  if protection.is_marked(file) {
    Log.line("widen: the file can't keep a receipt, so it could be taken for an old one")
  }
}

// Returns the file's receipt, unless the file has changed since it got it.
pub fn current(file: io.File) -> Receipt? fails io.Error {
  kept = disk.read_attribute(file, attribute_name)
  receipt = try decode(kept)
  if kept == encode(file, file.stat(), receipt).bytes { receipt } else { none }
}

// True if the latest look found no receipt that names a layout other than the old one.
pub spec fn allows_old_layout(conversion: Conversion) -> Bool {
  last current(_) returned found
    and (found?.new_layout is none
      or found?.new_layout == fingerprint.layout_checksum(conversion.from))
}

pub fn refuse_other_layout(found: Receipt?, conversion: Conversion) fails Refusal {
  if found is some(receipt) and receipt.rules_out_layout(conversion.from) {
    fail Refusal.already_converted
  }
}

// Returns where the new records are, if the file is still as this conversion left it, and none if
// it may be taken for old records. Refuses a file that's known to be in any other layout.
pub fn find_or_refuse(file: io.File, conversion: Conversion) -> Geometry? {
  claim never uses files except [files.read]
  claim if succeeds and result is some(found) { found.sizes == conversion.to.sizes }
  claim if succeeds and result is none { allows_old_layout(conversion) }

  found = current(file)
  if found?.layouts == fingerprint.layouts_checksum(conversion) {
    return conversion.to.sizes.divide(file.size()) else fail file.error(:changed)
  }

  refuse_other_layout(found, conversion)
  none
}
