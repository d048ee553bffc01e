// Opens the records' file for a conversion, which has to have it to itself.
import io
import ./geometry
import ./journal
import ./matching
import ./protection
import ./record { Conversion }
import ./refusal { Refusal }

fn lock(file: io.File, shared: Bool = false) {
  file.lock(wait: 0s, shared: shared) catch io.Error { reason: :busy, .. } { fail Refusal.in_use }
}

// Linux keeps `fcntl` locks apart from the kind above. This one is held too, and not just tested,
// so that no reader gets one later.
fn lock_every_byte(file: io.File) {
  match Disk.lock(file.handle, 0, geometry.max_file_size, :exclusive) {
    :done | :failed(:unsupported) => {}
    :failed(:busy) => fail Refusal.in_use
    :failed(reason) => fail file.error(reason)
  }
}

// Opens a file that this user may not write, if it's a stopped conversion that made it so.
fn open_protected(path: Path, conversion: Conversion) -> io.File {
  claim never uses files except [
    files.read,
    protection.open_to_manage,
    io.File.lock,
    io.open_to_write,
    protection.reopen_to_write,
  ]
  claim before protection.reopen_to_write(_, _) {
    io.File.lock returned _ and any journal.open_to_read(_) returned some(log) {
      log.state.protection is :read_only(_) and matching.is_matched(log.state, conversion)
    }
  }

  file = protection.open_to_manage(path)

  // NFS only gives a reader a shared lock, which still shows that no conversion is running.
  lock(file) catch io.Error(_) { lock(file, shared: true) }

  // A reader can't lock every byte, and a locked file's permissions mustn't be touched.
  if Disk.is_locked(file.handle, 0, geometry.max_file_size) is :locked { fail Refusal.in_use }
  if journal.open_to_read(path) is some(log) and log.state.protection is :read_only(_) {
    matching.verify_quickly(log, file, conversion)
    return protection.reopen_to_write(path, file)
  }

  io.open_to_write(path, create: false)
}

// The locks keep out other conversions, and readers that take one. The billing program may know
// nothing of locks, so the kernel is also asked whether anyone has the file open for writing.
pub fn open_alone(path: Path, conversion: Conversion) -> io.File {
  claim never uses files except [
    files.read,
    io.is_open_for_writing,
    io.open_to_write,
    open_protected,
    io.File.lock,
    Disk.lock,
  ]

  if io.is_open_for_writing(path) == true { fail Refusal.in_use }
  file = io.open_to_write(path, create: false) catch io.Error { reason: :denied, .. } {
    open_protected(path, conversion)
  }

  lock(file)
  lock_every_byte(file)
  file
}
