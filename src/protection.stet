// What protects the records' file while its conversion is unfinished: a mark that goes wherever the
// file does, and the loss of everyone's permission to write to it.
//
// The mark is an extended attribute. Stet has no call that removes one, so an empty one is no mark.
import file_details
import io
import unix { FileControl }
import ./disk

const mark_name = "user.widen"
const mark_value = "unfinished"
const owner_may_write = 0o200
const anyone_may_write = 0o222

pub type Mode = Int where 0 <= it <= 0o7777

// What may have been done to the file, and has to be undone. The journal has this before it's done.
pub type Protection = off | mark_only | read_only(original_mode: Mode)

// Returns false if the file system or this user's rights rule the change out.
fn try_change(change: fn() fails io.Error) -> Bool fails io.Error {
  change() catch io.Error { reason: :unsupported | :denied, .. } { return false }
  true
}

pub fn is_marked(file: io.File) -> Bool fails io.Error {
  not disk.read_attribute(file, mark_name).is_empty()
}

fn mode_of(file: io.File) -> Mode fails io.Error { file_details.metadata_of(file).mode }

fn set_mode(file: io.File, mode: Mode) fails io.Error {
  file_details.set_metadata(file, mode: mode)
}

// Unless the owner is root, it needs this to open the file for writing or to set an attribute.
pub fn let_owner_write(file: io.File) fails io.Error {
  mode = mode_of(file)
  if (mode & owner_may_write) == 0 { _ = try_change(() => set_mode(file, mode | owner_may_write)) }
}

fn forbid_writing(file: io.File) fails io.Error {
  _ = try_change(() => set_mode(file, mode_of(file) & ~anyone_may_write))
}

fn set_mark(file: io.File, value: Str) fails io.Error {
  disk.write_attribute(file, mark_name, value) catch io.Error { reason: :denied, .. } {
    let_owner_write(file)
    disk.write_attribute(file, mark_name, value)
  }
}

fn restore_mode(file: io.File, protection: Protection) fails io.Error {
  if protection is :read_only(mode) and mode_of(file) != mode { set_mode(file, mode) }
}

// Returns the protection that this user can give the file, and leaves the file as it is.
pub fn choose(file: io.File) -> Protection fails io.Error {
  claim never uses files except [files.read, file_details.set_metadata]

  mode = mode_of(file)
  if try_change(() => set_mode(file, mode)) { :read_only(mode) } else { :mark_only }
}

spec fn are_changes_synced() -> Bool {
  io.File.sync returned _
    and (after FileControl.set_attribute returned _ { io.File.sync returned _ })
    and (after file_details.set_metadata returned _ { io.File.sync returned _ })
}

// Protects the file durably. Some file systems ignore a change, so it looks at the outcome to say
// what's missing.
pub fn protect(file: io.File, protection: Protection) fails io.Error {
  claim never uses files except [
    files.read,
    FileControl.set_attribute,
    file_details.set_metadata,
    io.File.sync,
  ]
  claim if succeeds { are_changes_synced() }

  if not is_marked(file) { _ = try_change(() => set_mark(file, mark_value)) }
  if protection is :read_only(_) { forbid_writing(file) }
  file.sync()

  if not is_marked(file) {
    Log.line("widen: the file can't be marked, so don't rename it until it's converted")
  }

  if (mode_of(file) & anyone_may_write) != 0 {
    Log.line("widen: the file's write permissions can't be taken away, so keep writers stopped")
  }
}

// An earlier run may have done this without making it durable, so it always syncs.
pub fn release(file: io.File, protection: Protection) fails io.Error {
  claim never uses files except [
    files.read,
    FileControl.set_attribute,
    file_details.set_metadata,
    io.File.sync,
  ]
  claim if succeeds and protection is not :off { are_changes_synced() }

  if protection is :off { return }
  restore_mode(file, protection)
  if is_marked(file) {
    set_mark(file, "")
    restore_mode(file, protection)  // The owner may have needed permission for that.
  }

  file.sync()
}

// Opens a file that can't be written, to lock it and to change its permissions.
pub fn open_to_manage(path: Path) -> io.File fails io.Error {
  match Disk.open(:path(path), :manage, :default) {
    :ok(handle) => io.File.of(handle, path.display())
    :failed(reason) => fail io.error(path, reason)
  }
}

// Linux only tests permissions as a file is opened, so the owner needs them just for that moment.
pub fn reopen_to_write(path: Path, file: io.File) -> io.File fails io.Error {
  claim never uses files except [files.read, file_details.set_metadata, io.open_to_write]

  let_owner_write(file)
  reopened = io.open_to_write(path, create: false) catch e {
    forbid_writing(file)
    fail e
  }

  forbid_writing(file)
  reopened
}
