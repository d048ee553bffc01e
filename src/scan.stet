// Reads a file that's still all in the old layout, to find whether every record can be converted.
import io
import ./amount { Width }
import ./disk
import ./record { Conversion }
import ./refusal { BadRecord, Refusal }

// A wrong layout makes every record a misfit, so only the first few are listed.
const max_listed = 20
const usual_chunk_bytes = 1 << 20

pub fn count_records(file_size: Size, conversion: Conversion) -> Size fails Refusal {
  record_size = conversion.from.size
  if file_size % record_size != 0 { fail Refusal.partial_record(file_size, record_size) }
  file_size / record_size
}

// Converts each record and throws the result away, so the check can't differ from the real thing.
fn check_records(file: io.File, count: Size, conversion: Conversion, chunk_bytes: Width) {
  claim if succeeds { Conversion.convert never failed }
  claim every contents: List<u8> {
    if io.holds(file.name, contents) and not fails io.Error(_) {
      succeeds == conversion.all_fit(contents, count)
    }
  }

  size = conversion.from.size
  chunk_count = chunk_bytes.ceil_div(size)
  var chunk = List.filled(min(chunk_count, count) * size, u8(0))
  var scratch = List.filled(conversion.to.size, u8(0))
  var misfit_count = 0, listed = List<BadRecord>()
  for first in 0..count by chunk_count {
    invariant misfit_count >= 0 and (misfit_count > 0 or Conversion.convert never failed)
    invariant every contents: List<u8> {
      if io.holds(file.name, contents) {
        (misfit_count == 0) == conversion.all_fit(contents, min(first, count))
      }
    }

    in_chunk = min(chunk_count, count - first)
    disk.read_into(file, first * size, edit chunk[..in_chunk * size])
    for index in 0..in_chunk {
      invariant every contents: List<u8> {
        if io.holds(file.name, contents) {
          (misfit_count == 0) == conversion.all_fit(contents, first + index)
        }
      }

      prove every contents: List<u8> {
        if io.holds(file.name, contents) {
          record.nth(contents, size, first + index) == chunk[index * size..(index + 1) * size]
        }
      }

      conversion.convert(chunk[index * size..(index + 1) * size], edit scratch) catch misfit {
        misfit_count += 1
        if listed.size < max_listed { listed.push(BadRecord { number: first + index + 1, misfit }) }
      }
    }
  }

  if misfit_count > 0 { fail Refusal.misfits(misfit_count, listed) }
}

// Returns the number of records, if all of them fit the new layout.
pub fn check(file: io.File, conversion: Conversion) -> Size {
  claim never uses files except [files.read]
  claim if succeeds { Conversion.convert never failed }

  // It passes just if the file is a whole number of records, and every one of them fits.
  claim every contents: List<u8> {
    count = contents.size / conversion.from.size
    if io.holds(file.name, contents) and not fails io.Error(_) {
      succeeds
          == (contents.size == count * conversion.from.size and conversion.all_fit(contents, count))
        and (fails or result == count)
    }
  }

  file.fail_if_changed(() => {
    count = count_records(file.size(), conversion)
    check_records(file, count, conversion, usual_chunk_bytes)
    count
  })
}
