// Matches a file to its journal. The whole match compares three things: the layouts, the journal's
// state, and the place of any batch that the journal holds.
//
// Each `verify` function does all that its kind of caller needs, and fails on a mismatch.
import io
import ./fingerprint
import ./identity
import ./journal { Journal, Plan, State }
import ./overlap
import ./protection
import ./receipt
import ./record { Conversion }
import ./refusal { Refusal }
import ./sample

// Comparing a batch of this size takes about a millisecond.
const max_quick_batch = 1 << 18

// True if the file has been found to agree with this state.
spec fn has_matched_state(state: State, file: io.File) -> Bool {
  any compare_state(matched, to) returned _ { matched == state and to.name == file.name }
}

// True if a file and these layouts have been found to agree with this state.
pub spec fn is_matched(state: State, conversion: Conversion) -> Bool {
  compare_layouts(state.plan, conversion) returned _ and compare_state(state, _) returned _
}

// True if the place of the journal's batch has been compared too.
pub spec fn is_fully_matched(state: State, conversion: Conversion) -> Bool {
  is_matched(state, conversion)
    and any overlap.compare_batch(matched, _, _) returned _ { matched.state == state }
}

// The whole match. It has to come before a run writes a record, cuts the file or removes a journal.
pub fn verify_fully(log: Journal, file: io.File, conversion: Conversion) {
  claim never uses files except [files.read]
  claim if succeeds {
    is_fully_matched(log.state, conversion) and has_matched_state(log.state, file)
  }

  compare_layouts(log.state.plan, conversion)
  compare_state(log.state, file)
  overlap.compare_batch(log, file, conversion)
}

// The match for a caller that writes no record. It may take a large batch on trust.
pub fn verify_quickly(log: Journal, file: io.File, conversion: Conversion) {
  claim never uses files except [files.read]
  claim if succeeds {
    is_matched(log.state, conversion) and has_matched_state(log.state, file)
  }

  compare_layouts(log.state.plan, conversion)
  compare_state(log.state, file)
  if not can_trust_batch(log.state, file) { overlap.compare_batch(log, file, conversion) }
}

// The quick match for a caller that's given no layouts. It only compares the batch if the journal
// has its own.
pub fn verify_without_layouts(log: Journal, file: io.File) {
  claim never uses files except [files.read]
  claim if succeeds { has_matched_state(log.state, file) }

  compare_state(log.state, file)
  if not can_trust_batch(log.state, file) and log.read_conversion() is some(conversion) {
    overlap.compare_batch(log, file, conversion)
  }
}

// `lookup` and `status` have to keep up with a running conversion, so they trust its own file if
// the batch is large.
fn can_trust_batch(state: State, file: io.File) -> Bool fails io.Error {
  state.progress.journaled == 0
    or (state.batch_size() > max_quick_batch and identity.is_own_file(state.file_id, file))
}

fn compare_layouts(plan: Plan, conversion: Conversion) fails Refusal {
  claim if succeeds {
    plan.layouts_checksum == fingerprint.layouts_checksum(conversion)
      and plan.shape.is_for(conversion)
  }

  if not plan.is_for(conversion) { fail Refusal.other_layouts }
}

// Returns true if another conversion has finished with the file.
fn has_other_receipt(state: State, file: io.File) -> Bool fails io.Error {
  not protection.is_marked(file)
    and receipt.current(file) is some(found)
    and found.rules_out_journal(state.original_receipt)
}

// Fails unless the file's mark, receipt, size and samples all agree with the state.
fn compare_state(state: State, file: io.File) {
  claim never uses files except [files.read]
  claim if succeeds and state.is_finished() { protection.is_marked returned false }
  claim if succeeds {
    any sample.checksum(sampled, shape, progress, samples) returned checksum {
      sampled.name == file.name
        and shape == state.plan.shape
        and progress == state.progress
        and samples == state.samples
        and checksum == state.sample_checksum
    }
  }

  claim every contents: List<u8> {
    shape = state.plan.shape
    if succeeds and io.holds(file.name, contents) {
      shape.from.file_size() <= contents.size <= shape.to.file_size()
        and (state.stage is :reserving or contents.size == shape.to.file_size())
    }
  }

  // This journal's own file has lost its mark, so a marked one is another conversion's.
  if state.is_finished() and protection.is_marked(file) { fail Refusal.changed_since_converted }
  if not state.has_moved_all() and has_other_receipt(state, file) { fail Refusal.other_file }

  shape = state.plan.shape
  least_size = if state.stage is :reserving { shape.old_file_size() } else { shape.new_file_size() }
  size = file.size()
  matches = size >= least_size
    and sample.checksum(file, shape, state.progress, state.samples) == state.sample_checksum
  if matches and size <= shape.new_file_size() { return }

  if state.has_moved_all() { fail Refusal.changed_since_converted }
  if not matches { fail Refusal.other_file }
  fail Refusal.added_to(least_size)
}
