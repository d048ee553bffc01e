fn expect_records(geometry: Geometry, sections: [Section]) {
  var offset = 0
  for index, section in sections {
    expect geometry.section(index) == section and geometry.start(index) == offset
    expect geometry.first_in_section(index) == sections.find(section)
    expect geometry.end_of_section(index) - 1 == sections.find_last_where(other => other == section)
    for _ in 0..geometry.size_of(index) {
      expect geometry.index_at(offset) == index
      offset += 1
    }
  }

  expect geometry.count == sections.size and geometry.start(sections.size) == offset
}

test "every small file is divided into its records, or else refused" {
  sizes = Sizes { header: each(0..=5), body: each(1..=3), trailer: each(0..=5) }
  var sections = List<Section>(), next_whole = sizes.header + sizes.trailer
  if sizes.header > 0 { sections.push(:header) }
  if sizes.trailer > 0 { sections.push(:trailer) }

  for file_size in 0..25 {
    if file_size < next_whole {
      expect sizes.divide(file_size) is none
      continue
    }

    geometry = sizes.divide(file_size) else panic("the records are whole")
    expect geometry.file_size() == file_size
    expect_records(geometry, sections)
    sections.insert(Int(sizes.header > 0), :body)
    next_whole += sizes.body
  }
}
