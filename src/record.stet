// Rewrites whole records from the old layout to the new one, in memory.
import ./amount
import ./geometry { Section }
import ./layout { Ending, Field, Kind, Layout }

// Two layouts that a file can be converted between.
pub type Conversion { pub readonly from: Layout, pub readonly to: Layout }
  claim @from.sizes.can_grow_to(@to.sizes) and @from.kinds.size == @to.kinds.size
  claim @from.controls == @to.controls
  claim every index, kind in @from.kinds {
    @to.kinds.get(index) is some(other) and are_alike(kind, other)
  }

spec fn are_alike(from: Kind, to: Kind) -> Bool {
  from.name == to.name
    and from.section == to.section
    and from.tag == to.tag
    and from.fields.size == to.fields.size
    and every index, field in from.fields {
      other = to.fields[index]
      other.name == field.name and (other.data_type is :text) == (field.data_type is :text)
    }
}

pub type Mismatch =
  | different_kinds
  | different_fields(kind: Text)
  | different_type(name: Text)
  | different_controls
  | shorter(kind: Text)

pub Mismatch is Shown {
  fn text(self) -> Text {
    match self {
      :different_kinds => "both layouts need the same kinds and tags, in the same order"
      :different_fields(kind) =>
        "both layouts need the same {of_kind(kind, "fields")}, in the same order"
      :different_type(name) => "{name} is text in one layout and an amount in the other"
      :different_controls => "both layouts need the same controls"
      :shorter(kind) => "the new layout's {of_kind(kind, "records")} are shorter than the old one's"
    }
  }
}

fn of_kind(kind: Str, noun: Str) -> Text {
  if kind.is_empty() { noun } else { "{kind} {noun}" }
}

// Why a record can't be converted.
pub type Misfit =
  | bad_tag
  | bad_ending
  | long_text(field: Text, contents: List<u8>)
  | bad_amount(field: Text, contents: List<u8>, reason: amount.Misfit)

pub Misfit is Shown {
  fn text(self) -> Text {
    match self {
      :bad_tag => "it doesn't start with a tag that the old layout allows there"
      :bad_ending => "it doesn't end as the old layout says"
      :long_text(field, contents) => "{quoted(field, contents)} is too long for the new layout"
      :bad_amount(field, contents, reason) => "{quoted(field, contents)} {reason.message}"
    }
  }
}

fn quoted(field: Str, contents: [u8]) -> Text { "{field} \"{contents.utf8_lossy()}\"" }

fn match_kinds(from: Kind, to: Kind) fails Mismatch {
  claim if succeeds { are_alike(from, to) and from.size <= to.size }

  if from.name != to.name or from.section != to.section or from.tag != to.tag {
    fail Mismatch.different_kinds
  }

  if from.fields.map(field => field.name) != to.fields.map(field => field.name) {
    fail Mismatch.different_fields(from.name)
  }

  for index, field in from.fields {
    if (field.data_type is :text) != (to.fields[index].data_type is :text) {
      fail Mismatch.different_type(of_kind(from.name, field.name))
    }
  }

  if to.size < from.size { fail Mismatch.shorter(from.name) }
}

pub fn Conversion.new(take from: Layout, take to: Layout) -> Conversion fails Mismatch {
  if from.kinds.size != to.kinds.size { fail Mismatch.different_kinds }
  for index, kind in from.kinds { match_kinds(kind, to.kinds[index]) }
  if from.controls != to.controls { fail Mismatch.different_controls }
  Conversion { from, to }
}

// A record's bytes for one of its fields.
spec fn contents_of(field: Field, record: [u8]) -> [u8] {
  if field.start + field.width > record.size { return [] }
  record[field.start..field.start + field.width]
}

// A text's byte in any column, as if its padding went on forever.
spec fn padded(text: [u8], column: Int) -> u8 { text.get(column) else ' ' }

spec fn field_fits(from: Field, source: [u8], to: Field) -> Bool {
  if from.data_type is :amount(old_format) and to.data_type is :amount(new_format) {
    amount.fits(old_format, source, new_format)
  } else {
    every column in to.width..source.size { source[column] == ' ' }
  }
}

spec fn is_field_converted(from: Field, source: [u8], to: Field, target: [u8]) -> Bool {
  if from.data_type is :amount(old_format) and to.data_type is :amount(new_format) {
    amount.is_converted(old_format.style, source, new_format.style, target)
  } else {
    every column in 0..max(source.size, target.size) {
      padded(target, column) == padded(source, column)
    }
  }
}

spec fn fits_as(from: Kind, source: [u8], to: Kind) -> Bool {
  opaque
  source.ends_with(from.ending.bytes) and every index, was in from.fields {
    to.fields.get(index) is some(now) and field_fits(was, contents_of(was, source), now)
  }
}

spec fn is_converted_as(from: Kind, source: [u8], to: Kind, target: [u8]) -> Bool {
  opaque
  target.ends_with(to.ending.bytes) and every index, was in from.fields {
    to.fields.get(index) is some(now)
      and is_field_converted(was, contents_of(was, source), now, contents_of(now, target))
  }
}

// True if an old record is of a known kind and ends as it should, and each of that kind's fields
// fits the new layout.
pub spec fn Conversion.fits(self, section: Section, source: [u8]) -> Bool {
  opaque
  any index, from in @from.kinds {
    @from.has_kind(section, source, index) and fits_as(from, source, @to.kinds[index])
  }
}

// True if `target` is a whole new record of the same kind as `source`, and each of its fields has
// what that field of `source` had.
pub spec fn Conversion.is_converted(self, section: Section, source: [u8], target: [u8]) -> Bool {
  opaque
  source.size == @from.sizes.of(section)
    and target.size == @to.sizes.of(section)
    and any index, from in @from.kinds {
      @from.has_kind(section, source, index)
        and @to.has_kind(section, target, index)
        and is_converted_as(from, source, @to.kinds[index], target)
    }
}

// Text is padded with spaces on the right. Returns false if anything but those would be cut off.
fn convert_text(source: [u8], edit target: [u8]) -> Bool {
  kept = min(source.size, target.size)
  target[..kept].copy_from(source[..kept])
  target[kept..].fill(' ')
  amount.is_blank(source[kept..])
}

fn convert_field(from: Field, source: [u8], to: Field, edit target: [u8]) fails Misfit {
  require source.size == from.width, target.size == to.width
  claim succeeds == field_fits(from, source, to)
  claim if succeeds { is_field_converted(from, source, to, target) }

  if from.data_type is :amount(old_format) and to.data_type is :amount(new_format) {
    amount.convert(old_format, source, new_format, edit target) catch reason {
      fail Misfit.bad_amount(from.name, source, reason)
    }
  } else if not convert_text(source, edit target) {
    fail Misfit.long_text(from.name, source)
  }
}

// Comparing with a literal needs no call.
fn has_ending(record: [u8], ending: Ending) -> Bool {
  claim result == record.ends_with(ending.bytes)

  match ending {
    :nothing => true
    :lf => record.ends_with("\n")
    :crlf => record.ends_with("\r\n")
  }
}

fn convert_as(from: Kind, source: [u8], to: Kind, edit target: [u8]) fails Misfit {
  require source.size == from.size, target.size == to.size
  proved require are_alike(from, to)
  claim never panics
  claim succeeds == fits_as(from, source, to)
  claim if succeeds {
    target.starts_with(to.tag) and is_converted_as(from, source, to, target)
  }

  if not has_ending(source, from.ending) { fail Misfit.bad_ending }

  // Copying no bytes would be much of the work for a short record.
  ending = to.ending.bytes
  if not to.tag.is_empty() { target[..to.tag.size].copy_from(to.tag.bytes) }
  if not ending.is_empty() { target[target.size - ending.size..].copy_from(ending.bytes) }

  for index, was in from.fields {
    invariant target.starts_with(to.tag) and target.ends_with(ending)
    invariant every done in 0..index {
      (before, after) = (from.fields[done], to.fields[done])
      field_fits(before, contents_of(before, source), after)
        and is_field_converted(
          before,
          contents_of(before, source),
          after,
          contents_of(after, target),
        )
    }

    now = to.fields[index]
    convert_field(was, source[was.start..was.end()], now, edit target[now.start..now.end()])
  }
}

// Fills `target` with the new form of the old record in `source`.
pub inline fn Conversion.convert(self, section: Section, source: [u8], edit target: [u8])
    fails Misfit {
  require source.size == @from.sizes.of(section), target.size == @to.sizes.of(section)
  claim never panics
  claim succeeds == @fits(section, source)
  claim if succeeds { @is_converted(section, source, target) }

  index = @from.find_kind(section, source) else fail Misfit.bad_tag
  convert_as(@from.kinds[index], source, @to.kinds[index], edit target)
  prove @from.has_kind(section, source, index) and @to.has_kind(section, target, index)
}

pub fn Conversion.can_convert(self, section: Section, source: [u8]) -> Bool {
  var scratch = List.filled(@to.sizes.of(section), u8(0))
  @convert(section, source, edit scratch) catch _ { return false }
  true
}

// The record with this index, in a run of records of one size.
pub spec fn nth(run: [u8], size: Size, index: Int) -> [u8] {
  if index < 0 or (index + 1) * size > run.size { return [] }
  run[index * size..(index + 1) * size]
}

// True if each of the first `count` old records fits.
pub spec fn Conversion.all_fit(self, section: Section, sources: [u8], count: Int) -> Bool {
  every index in 0..count { @fits(section, nth(sources, @from.sizes.of(section), index)) }
}

// True if each of the first `count` new records is the old one with the same index, converted.
pub spec fn Conversion.are_converted(
  self,
  section: Section,
  sources: [u8],
  targets: [u8],
  count: Int,
) -> Bool {
  every index in 0..count {
    @is_converted(
      section,
      nth(sources, @from.sizes.of(section), index),
      nth(targets, @to.sizes.of(section), index),
    )
  }
}

// Converts the record with this index in a run of old records, to its place in a run of new ones.
pub inline fn Conversion.convert_at(
  self,
  section: Section,
  index: Size,
  sources: [u8],
  edit targets: [u8],
) fails Misfit {
  claim succeeds == @fits(section, nth(sources, @from.sizes.of(section), index))
  claim if succeeds {
    @is_converted(
      section,
      nth(sources, @from.sizes.of(section), index),
      nth(targets, @to.sizes.of(section), index),
    )
  }

  claim every earlier in 0..index {
    nth(targets, @to.sizes.of(section), earlier) == nth(old targets, @to.sizes.of(section), earlier)
  }

  (old_size, new_size) = (@from.sizes.of(section), @to.sizes.of(section))
  source = sources[index * old_size..(index + 1) * old_size]
  @convert(section, source, edit targets[index * new_size..(index + 1) * new_size])
}

// The value of a field, which is none unless it holds an amount.
pub spec fn amount_in(kind: Kind, record: [u8], index: Size) -> Int? {
  field = try kind.fields.get(index)
  :amount(format) = field.data_type else return none
  amount.value(format.style, contents_of(field, record))
}

// A converted record is never taken for another kind.
pub proof fn keeps_kind(
  conversion: Conversion,
  section: Section,
  source: [u8],
  target: [u8],
  kind: Size,
) {
  require conversion.is_converted(section, source, target)
  claim conversion.to.has_kind(section, target, kind)
    == conversion.from.has_kind(section, source, kind)
}

pub proof fn keeps_amount(
  conversion: Conversion,
  section: Section,
  source: [u8],
  target: [u8],
  kind: Size,
  field: Size,
) {
  require conversion.fits(section, source), conversion.is_converted(section, source, target)
  require conversion.from.has_kind(section, source, kind)
  claim amount_in(conversion.to.kinds[kind], target, field)
    == amount_in(conversion.from.kinds[kind], source, field)

  (from, to) = (conversion.from.kinds[kind], conversion.to.kinds[kind])
  was = from.fields.get(field) else return
  now = to.fields[field]
  if was.data_type is :amount(old_format) and now.data_type is :amount(new_format) {
    amount.keeps_value(old_format, contents_of(was, source), new_format, contents_of(now, target))
  }
}
