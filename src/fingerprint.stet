// Checksums that tie a journal or a receipt to its layouts.
import xxh
import ./layout { Kind, Layout }
import ./record { Conversion }

fn describe_kind(kind: Kind) -> Text {
  var text = ""
  if not kind.name.is_empty() { text.add("[{kind.name} {kind.tag}]\n") }
  for field in kind.fields {
    text.add("{field.name} {field.width}")
    if field.data_type is :amount(format) {
      style = format.style
      text.add(" {style.places} {style.point.name} {style.sign.name} {style.padding.name}")
    }

    text.add("\n")
  }

  text + "{kind.ending.name}\n"
}

// Comments, spacing and the order of options make no difference. Journals and receipts hold
// checksums of this text, so a change to it would strand every unfinished conversion.
fn describe(layout: Layout) -> Text {
  layout.kinds.map(kind => describe_kind(kind)).join("")
    + layout.controls.map(control => "{control.name} {control.option}\n").join("")
}

pub fn layout_checksum(layout: Layout) -> u64 { xxh.xxh64(describe(layout)) }

pub fn layouts_checksum(conversion: Conversion) -> u64 {
  xxh.xxh64(describe(conversion.from) + describe(conversion.to))
}
