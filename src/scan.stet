// Reads a file that's still all in the old layout, to find whether every record can be converted,
// and every control agrees with them.
import io
import ./amount { Width }
import ./control { Comparison }
import ./disk
import ./geometry { Geometry, Section }
import ./layout { Layout }
import ./record { Conversion }
import ./refusal { BadRecord, Refusal }
import ./total { Total }

// A wrong layout makes every record a misfit, so only the first few are listed.
const max_listed = 20
const usual_chunk_bytes = 1 << 20

pub data Report { count: Size, comparisons: List<Comparison> }

pub fn measure(file_size: Size, conversion: Conversion) -> Geometry fails Refusal {
  sizes = conversion.from.sizes
  sizes.divide(file_size) else fail Refusal.partial_record(file_size, sizes)
}

// True if each of the file's first `count` records fits.
spec fn all_fit(conversion: Conversion, geometry: Geometry, contents: [u8], count: Int) -> Bool {
  every index in 0..min(count, geometry.count) {
    conversion.fits(geometry.section(index), geometry.record(contents, index))
  }
}

// True if the totals are what the file's first `count` records come to, for each control.
spec fn are_totals(
  totals: [Total],
  layout: Layout,
  geometry: Geometry,
  contents: [u8],
  count: Int,
) -> Bool {
  0 <= count <= geometry.count
    and totals.size == layout.controls.size
    and every at, control in layout.controls {
      totals[at].value() == control.comes_to(layout, geometry, contents, count)
    }
}

spec fn all_agree(layout: Layout, geometry: Geometry, contents: [u8]) -> Bool {
  every control in layout.controls { control.agrees(layout, geometry, contents) }
}

inline fn tally(edit totals: [Total], layout: Layout, section: Section, source: [u8]) {
  proved require totals.size == layout.controls.size
  claim every at, control in layout.controls {
    totals[at].value() == (old totals)[at].value() + control.share(layout, section, source)
  }

  for at, control in layout.controls { control.tally(edit totals[at], layout, section, source) }
}

// Converts each record and throws the result away, so the check can't differ from the real thing.
// Returns what the records come to for each control.
fn check_records(
  file: io.File,
  geometry: Geometry,
  conversion: Conversion,
  chunk_bytes: Width,
) -> List<Total> {
  claim if succeeds { Conversion.convert never failed }
  claim every contents: List<u8> {
    if io.holds(file.name, contents) and not fails io.Error(_) {
      succeeds == all_fit(conversion, geometry, contents, geometry.count)
        and (fails or are_totals(result, conversion.from, geometry, contents, geometry.count))
    }
  }

  layout = conversion.from
  var totals = layout.controls.map(control => control.new_total(layout))
  var chunk = List<u8>(), scratch = List<u8>()
  var first: Size = 0, misfit_count = 0, listed = List<BadRecord>()
  while first < geometry.count {
    invariant misfit_count >= 0 and (misfit_count > 0 or Conversion.convert never failed)

    (section, size) = (geometry.section(first), geometry.size_of(first))
    in_chunk = min(chunk_bytes.ceil_div(size), geometry.end_of_section(first) - first)
    disk.set_size(edit chunk, in_chunk * size)
    disk.set_size(edit scratch, conversion.to.sizes.of(section))
    disk.read_into(file, geometry.start(first), edit chunk)
    for index in 0..in_chunk {
      invariant every contents: List<u8> {
        if io.holds(file.name, contents) {
          (misfit_count == 0) == all_fit(conversion, geometry, contents, first + index)
            and are_totals(totals, layout, geometry, contents, first + index)
        }
      }

      source = chunk[index * size..(index + 1) * size]
      prove every contents: List<u8> {
        if io.holds(file.name, contents) { geometry.record(contents, first + index) == source }
      }

      conversion.convert(section, source, edit scratch) catch misfit {
        misfit_count += 1
        if listed.size < max_listed { listed.push(BadRecord { number: first + index + 1, misfit }) }
      }

      tally(edit totals, layout, section, source)
    }

    first += in_chunk
  }

  if misfit_count > 0 { fail Refusal.misfits(misfit_count, listed) }
  totals
}

fn compare_controls(
  file: io.File,
  geometry: Geometry,
  layout: Layout,
  totals: [Total],
) -> List<Comparison> {
  claim every contents: List<u8> {
    if io.holds(file.name, contents)
        and not fails io.Error(_)
        and are_totals(totals, layout, geometry, contents, geometry.count) {
      succeeds == all_agree(layout, geometry, contents)
    }
  }

  var comparisons = List<Comparison>()
  for at, control in layout.controls {
    invariant comparisons.size == at
    invariant every contents: List<u8> {
      if io.holds(file.name, contents)
          and are_totals(totals, layout, geometry, contents, geometry.count) {
        every done, comparison in comparisons {
          comparison.agrees == layout.controls[done].agrees(layout, geometry, contents)
        }
      }
    }

    index = control.index_in(geometry)
    holder = disk.read_record(file, geometry, index)
    comparisons.push(control.compare(totals[at], layout, geometry.section(index), holder))
  }

  if comparisons.all(comparison => comparison.agrees) { return comparisons }
  fail Refusal.disagreements(comparisons.filter(comparison => not comparison.agrees))
}

// Fails unless all of the records fit the new layout, and all of the controls agree.
pub fn check(file: io.File, conversion: Conversion) -> Report {
  claim never uses files except [files.read]
  claim if succeeds { Conversion.convert never failed }

  // It passes just if the file is made of whole records that all fit, and every control agrees.
  claim every contents: List<u8> {
    if io.holds(file.name, contents) and not fails io.Error(_) {
      match conversion.from.sizes.divide(contents.size) {
        some(geometry) => succeeds
            == (all_fit(conversion, geometry, contents, geometry.count)
              and all_agree(conversion.from, geometry, contents))
          and (fails or result.count == geometry.count)
        none => fails
      }
    }
  }

  file.fail_if_changed(() => {
    geometry = measure(file.size(), conversion)
    totals = check_records(file, geometry, conversion, usual_chunk_bytes)
    comparisons = compare_controls(file, geometry, conversion.from, totals)
    Report { count: geometry.count, comparisons }
  })
}

// Returns true if the file is whole old records by its size, and any of them fits.
pub fn any_fits(file: io.File, conversion: Conversion) -> Bool fails io.Error {
  geometry = conversion.from.sizes.divide(file.size()) else return false
  _ = check(file, conversion) catch Refusal(refusal) {
    return if refusal is :misfits(count, _) { count < geometry.count } else { true }
  }

  geometry.count > 0
}
