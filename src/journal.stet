// The journal is a file beside the records. It says how far the conversion has come, and has room
// for one batch of old records. It's allocated once and then written in place, so a disk that fills
// up later doesn't stop the conversion.
//
//     0     the state
//     4096  a second copy of the state
//     8192  the batch
//     then  the two layouts
//
// Both copies are durable before anything relies on a new state. So whichever one survives a torn
// write or later damage, it's safe to go on from there.
//
// If the records' file is replaced, two runs can each have locked a file of that name. So a run
// also locks a journal, or its draft, before it changes, renames or removes it.
import bytes { Bytes }
import file_details
import io
import system { FileTime }
import xxh
import ./amount { Width }
import ./disk
import ./fingerprint
import ./identity { FileId }
import ./layout { Layout }
import ./moves { Progress, Shape }
import ./protection { Protection }
import ./receipt { Receipt }
import ./record { Conversion }
import ./refusal { Refusal }
import ./sample { Samples }

const copy_size = 4096
const batch_start = 2 * copy_size
const magic = "widen journal 1\n"

// What's fixed when a conversion begins. `capacity` is the most records that a batch can have.
pub data Plan {
  layouts_checksum: u64,
  shape: Shape,
  capacity: Width,
  old_layout_size: Size = 0,  // of its text in the journal
  new_layout_size: Size = 0,
}

// No record moves until the stage is `moving`, which lasts once the last one has moved.
pub type Stage = reserving | moving

pub data State {
  plan: Plan,
  stage: Stage,
  progress: Progress,
  batch_checksum: u64,   // of the journaled records
  sample_checksum: u64,  // of a part of the records' file, to tell whether it has been replaced
  samples: Samples = Samples {},
  protection: Protection = :off,
  original_receipt: Receipt? = none,  // what the file had when this conversion began
  file_id: FileId? = none,            // of the file that records were last being moved in
}
  where plan.shape.has_run(progress.first_journaled(), progress.pending),
    progress.journaled <= plan.capacity

State is Bytes {
  is_saved = true
  original_receipt as "earlier_receipt"
}

// `state` is what was read, or else the last that was made durable. `trusted_copy` is the one that
// was read, which is rewritten last, since the other may be damaged.
pub type Journal { file: io.File, pub readonly state: State, trusted_copy: Size }

pub fn State.has_moved_all(self) -> Bool { @stage is :moving and @progress.pending == 0 }

// True once the file has been released too, so that no further run is needed and `status` says so.
pub fn State.is_finished(self) -> Bool { @has_moved_all() and @protection is :off }

pub fn Plan.is_for(self, conversion: Conversion) -> Bool {
  @layouts_checksum == fingerprint.layouts_checksum(conversion) and @shape.is_for(conversion)
}

// Earlier versions kept no layouts, and cleared no batch's new place.
pub fn Plan.is_from_earlier_version(self) -> Bool { @old_layout_size == 0 }

pub fn Plan.journal_size(self) -> Size { @layouts_start() + @old_layout_size + @new_layout_size }

fn Plan.layouts_start(self) -> Size {
  sizes = @shape.from.sizes
  batch_start + max(@capacity * sizes.body, max(sizes.header, sizes.trailer))
}

pub fn State.batch_size(self) -> Int {
  @progress.journaled * @plan.shape.from.size_of(@progress.first_journaled())
}

pub fn path_beside(records: Path) -> Path { "{records}.widen" }
fn draft_beside(records: Path) -> Path { "{records}.widen-draft" }

fn encode(state: State) -> List<u8> {
  body = bytes.encode(state)
  concat([magic, u16(body.size).le_bytes(), xxh.xxh64(body).le_bytes(), body])
}

fn decode(block: [u8]) -> State? {
  rest = try block.strip_prefix(magic)
  body = try rest.slice(10, 10 + Int(try rest.le16(0)))
  if rest.le64(2) != xxh.xxh64(body) { return none }
  bytes.try_decode<State>(body)
}

fn load(take file: io.File) -> Journal {
  var previous = List<u8>()
  loop {
    copies = file.read_exact(0, batch_start) else []
    for trusted_copy, block in copies.chunks(copy_size).list() {
      if decode(block) is some(state) { return Journal { file, state, trusted_copy } }
    }

    // A reader may have caught a running conversion in the middle of writing each copy.
    if copies == previous { fail Refusal.damaged_journal(file.name) }
    previous = copies
  }
}

// A journal is found by the file's name, and not every file system keeps marks. So a missing one
// only shows that no conversion has begun if the file has no other name.
fn refuse_other_names(records: Path) {
  details = file_details.metadata(records, follow: false) else fail io.error(records, :missing)
  if details.kind is :link or (details.kind is :file and details.links > 1) {
    fail Refusal.other_names
  }
}

// Returns when anything about the file last changed, or none if it has no mark.
fn marked_since(records: Path) -> FileTime? fails io.Error {
  if io.stat(records)?.kind != :file { return none }
  file = file_details.open_regular_file(records)
  if protection.is_marked(file) { file_details.metadata_of(file).changed } else { none }
}

fn open_with(records: Path, open: fn(Path) -> io.File fails io.Error | Refusal) -> Journal? {
  path = path_beside(records)
  var previous: FileTime? = none
  loop {
    file = open(path) catch io.Error { reason: :missing, .. } {
      // A link that leads nowhere stands for a journal that's out of reach.
      if file_details.metadata(path, follow: false)?.kind == :link { fail io.error(path, :missing) }

      // A running conversion may have made the journal and the mark just now. So the journal is
      // only lost if the mark was there all through a look for it.
      since = marked_since(records) else break
      if since == previous { fail Refusal.missing_journal(path.display()) }
      previous = since
      continue
    }

    return load(file)
  }

  refuse_other_names(records)
  none
}

// Returns none if no conversion has begun.
pub fn open_to_read(records: Path) -> Journal? {
  open_with(records, path => file_details.open_regular_file(path))
}

// Locks a journal or a draft. Returns false if another run has it, or has just taken its name away.
fn take_over(file: io.File, path: Path) -> Bool fails io.Error {
  claim if succeeds and result {
    any io.File.lock(locked, _, shared) returned _ { locked.name == file.name and not shared }
  }

  file.lock(wait: 0s) catch io.Error { reason: :busy, .. } { return false }
  disk.has_name(file, path)
}

// The caller has to hold the records' lock, as it does for `create`.
pub fn open_to_write(records: Path) -> Journal? {
  open_with(records, path => {
    file = io.open_to_write(path, create: false)
    if not take_over(file, path) { fail Refusal.journal_in_use }
    file
  })
}

// The journal only gets its name once it's whole. It has the same permissions as the records. Any
// earlier draft has to be removed first. If this fails, it removes what it has made.
pub fn create(records: Path, state: State, layouts: Str) -> Journal {
  claim if succeeds { result.state == state }
  claim before io.remove(removed) { disk.has_name(_, removed) returned true }
  claim before io.rename_new(_, _) {
    take_over returned true
      and disk.reserve(_, 0, state.plan.journal_size()) returned _
      and after io.File.write_at(_, _, _) returned _ { io.File.sync returned _ }
  }

  (draft, path) = (draft_beside(records), path_beside(records))
  file = io.create_new(draft, replacing: records) catch e { fail refusal_to_create(e) }
  {
    if not take_over(file, draft) { fail Refusal.in_use }
    disk.reserve(file, 0, state.plan.journal_size())
    for at in [0, copy_size] { file.write_at(at, encode(state)) }
    file.write_at(state.plan.layouts_start(), layouts)
    file.sync()
    io.rename_new(draft, path)
  } catch io.Error(e) {
    for name in [draft, path] {
      if disk.has_name(file, name) { io.remove(name) }
    }

    fail refusal_to_create(e)
  }

  Journal { file: io.File.of(file.into_handle(), path.display()), state, trusted_copy: 0 }
}

fn refusal_to_create(cause: io.Error) -> Refusal {
  if cause.reason is :exists { :in_use } else { :no_space(cause.unquoted()) }
}

// Removes whatever has the draft's name, unless another run is writing it.
pub fn remove_draft(records: Path) fails io.Error {
  path = draft_beside(records)
  found = io.stat_no_follow(path) else return
  var draft: io.File? = none
  if found.kind is :file {
    draft = some(io.open_to_write(path, create: false)) catch e {
      match e.reason {
        :missing => return
        :denied => none
        else => fail e
      }
    }
  }

  if draft is some(file) and not take_over(file, path) { return }
  io.remove(path, durable: false)
}

// If the journal was removed by hand, its name may be another run's by now.
pub fn remove(records: Path, own: Journal) fails io.Error {
  claim before io.remove(removed) { disk.has_name(_, removed) returned true }

  path = path_beside(records)
  if disk.has_name(own.file, path) { io.remove(path) }
}

pub fn Journal.commit(edit self, state: State) fails io.Error {
  claim @state == if succeeds { state } else { old @state }
  claim if succeeds { io.File.write_at.calls.size == 2 }

  // Each copy gets the new state, and one is synced before the other is touched.
  claim if succeeds {
    io.File.write_at(_, 0, _) returned _ and io.File.write_at(_, copy_size, _) returned _
  }

  claim before io.File.write_at(written, _, block) {
    written.name == old @file.name
      and block == encode(state)
      and after io.File.write_at(_, _, _) returned _ { io.File.sync returned _ }
  }

  claim if succeeds {
    after io.File.write_at(_, _, _) returned _ { io.File.sync returned _ }
  }

  block = encode(state)
  for index in [1 - @trusted_copy, @trusted_copy] {
    @file.write_at(index * copy_size, block)
    @file.sync()
  }

  @state = state
}

pub fn Journal.commit_protection(edit self, to: Protection) fails io.Error {
  claim @state == if succeeds { State { ..old @state, protection: to } } else { old @state }

  @commit(State { ..@state, protection: to })
}

// Makes old records durable, and returns the checksum for the state that will refer to them.
pub fn Journal.write_batch(self, old_records: [u8]) -> u64 fails io.Error {
  require @state.progress.journaled == 0
  proved require @state.progress.journaled == 0
  claim if succeeds {
    io.File.write_at returned _ and result == xxh.xxh64(old_records)
  }

  claim before io.File.write_at(written, at, bytes) {
    written.name == @file.name and at == batch_start and bytes == old_records
  }

  claim if succeeds {
    after io.File.write_at(_, _, _) returned _ { io.File.sync returned _ }
  }

  @file.write_at(batch_start, old_records)
  @file.sync()
  xxh.xxh64(old_records)
}

pub fn Journal.read_batch(self) -> List<u8> {
  claim never uses files except [files.read]
  claim if succeeds {
    result.size == @state.batch_size()
      and xxh.xxh64(result) == @state.batch_checksum
      and io.File.read_exact(_, batch_start, _) returned some(result)
  }

  if @file.read_exact(batch_start, @state.batch_size()) is some(old_records)
      and xxh.xxh64(old_records) == @state.batch_checksum {
    return old_records
  }

  fail Refusal.damaged_journal(@file.name)
}

fn Journal.read_layout(self, at: Int, size: Size) -> Layout? fails io.Error {
  text = try @file.read_exact(at, size)
  layout.parse(try text.utf8()) catch _ { return none }
}

// Returns none if the journal has no layouts, or they've been damaged.
pub fn Journal.read_conversion(self) -> Conversion? fails io.Error {
  plan = @state.plan
  from = try @read_layout(plan.layouts_start(), plan.old_layout_size)
  to = try @read_layout(plan.layouts_start() + plan.old_layout_size, plan.new_layout_size)
  conversion = Conversion(from, to) catch _ { return none }
  if plan.is_for(conversion) { conversion } else { none }
}

// Gives back the batch's space. The state stays, so that the file can't be converted a second time.
pub fn Journal.shrink(self) fails io.Error {
  require @state.has_moved_all()
  proved require @state.has_moved_all()
  claim before io.File.resize(cut, size) { cut.name == @file.name and size == batch_start }

  @file.resize(batch_start)
  @file.sync()
}
