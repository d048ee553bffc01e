// Tells the file that a conversion was working on from a copy of it.
import io
import unix { FileInfo }
import ./protection

// Inode numbers are reused, and device numbers can change at a boot.
pub data FileId { inode: Int, created: Int? }

pub fn of(file: io.File) -> FileId fails io.Error {
  created = match FileInfo.id_of(file.handle) {
    :ok(identity) => identity.created
    :unsupported | :failed(:unsupported | :denied) => none
    :failed(reason) => fail file.error(reason)
  }

  FileId { inode: file.stat().inode, created }
}

// Returns true if this is the very file that a journal has noted. Without a time of creation, the
// mark has to show that its inode hasn't been reused.
pub fn is_own_file(noted: FileId?, file: io.File) -> Bool fails io.Error {
  if noted is some(own) and own != of(file) { return false }
  noted?.created is not none or protection.is_marked(file)
}
