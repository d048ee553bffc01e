// The reasons why a command won't go ahead.
import ./control { Comparison }
import ./geometry { Sizes }
import ./record

// Records are numbered from 1.
pub data BadRecord { number: Int, misfit: record.Misfit }

pub BadRecord is Shown {
  fn text(self) -> Text { "record {@number}: {@misfit}" }
}

pub type Refusal =
  | partial_record(file_size: Int, sizes: Sizes)
  | misfits(count: Int, first: List<BadRecord>)
  | disagreements(List<Comparison>)
  | no_such_record(count: Int)
  | no_space(reason: Text)
  | in_use
  | journal_in_use
  | lost_name
  | other_names
  | already_begun
  | already_converted
  | other_layouts
  | other_file
  | added_to(own_size: Int)
  | changed_since_converted
  | damaged_journal(name: Text)
  | missing_journal(name: Text)

pub Refusal is Shown {
  fn text(self) -> Text {
    match self {
      :partial_record(file_size, sizes) => {
        verb = if file_size == 1 { "isn't" } else { "aren't" }
        "the file's {file_size.with_noun("byte", "bytes")} {verb} {describe(sizes)}"
      }
      :misfits(count, _) => "{count.with_noun("record", "records")} can't be converted"
      :disagreements(wrong) =>
        "{wrong.size.with_noun("control disagrees", "controls disagree")} with the records"
      :no_such_record(count) => "the file has only {count.with_noun("record", "records")}"
      :no_space(reason) => "the space can't be reserved: {reason}"
      :in_use => "the file is in use by another conversion or another program"
      :journal_in_use => "the file doesn't match its journal, which is in use by another conversion"
      :lost_name => "the file was renamed or replaced as this run was starting"
      :other_names =>
        "the file is a symbolic link or has other hard links, which could hide its journal"
      :already_begun => "the file's conversion has already begun"
      :already_converted => "the file was already converted, and isn't in this old layout"
      :other_layouts => "the file's journal was made for other layouts"
      :other_file => "the file doesn't match its journal, so one of them was changed or replaced"
      :added_to(own_size) =>
        "the file has been added to; move all but its first {own_size} bytes elsewhere to go on"
      :changed_since_converted => "the file was converted, and has been changed or replaced since"
      :damaged_journal(name) => "the journal {name} is damaged"
      :missing_journal(name) =>
        "the file's conversion is unfinished, and its journal {name} is missing"
    }
  }
}

fn describe(sizes: Sizes) -> Text {
  var parts = List<Text>()
  if sizes.header > 0 { parts.push("a {sizes.header}-byte header") }
  parts.push("a whole number of {sizes.body}-byte records")
  if sizes.trailer > 0 { parts.push("a {sizes.trailer}-byte trailer") }
  parts.join(", then ")
}

// Returns the lines to print after the reason.
pub fn Refusal.details(self) -> List<Text> {
  match self {
    :misfits(count, first) => {
      var lines = first.map(bad => "{bad}")
      if count > first.size { lines.push("and {count - first.size} more") }
      lines
    }
    :disagreements(wrong) => wrong.map(comparison => "{comparison}")
    else => []
  }
}
