// What protects the records' file while its conversion is unfinished: a mark that goes wherever the
// file does.
//
// The mark is an extended attribute. Stet has no call that removes one, so an empty one is no mark.
import io
import system { FsError }
import unix { FileControl, FileInfo }

const mark_name = "user.widen"
const mark_value = "unfinished"

// True if it's the file system or this user's rights that are in the way, and not a fault.
fn is_unavailable(reason: FsError) -> Bool { reason is :unsupported | :denied }

pub fn is_marked(file: io.File) -> Bool fails io.Error {
  match FileInfo.get_attribute(file.handle, mark_name) {
    :ok(value) => not value.is_empty()
    :failed(:missing | :unsupported) => false
    :failed(reason) => fail file.error(reason)
  }
}

fn set_mark(file: io.File, value: Str) fails io.Error {
  if FileControl.set_attribute(file.handle, mark_name, value) is :failed(reason) {
    fail file.error(reason)
  }
}

// Protects the file durably, and says what can't be had.
pub fn protect(file: io.File) fails io.Error {
  set_mark(file, mark_value) catch e {
    if not is_unavailable(e.reason) { fail e }
  }

  if not is_marked(file) {
    Log.line("widen: the file can't be marked, so don't rename it until it's converted")
  }

  file.sync()
}

// An earlier run may have done this without making it durable, so it always syncs.
pub fn release(file: io.File) fails io.Error {
  if is_marked(file) { set_mark(file, "") }
  file.sync()
}
