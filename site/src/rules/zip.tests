fn short_at(bytes: [u8], at: Int) -> Int { bytes.le16(at) else panic("it's cut short") }

fn long_at(bytes: [u8], at: Int) -> Int { bytes.load_le32(at) }

// Reads an archive as other programs do, from the directory at its end.
pub fn unpack(archive: [u8]) -> List<Entry> {
  end = archive.size - 22
  expect long_at(archive, end) == 0x06054b50
  var at = long_at(archive, end + 16), entries = List<Entry>()
  expect at + long_at(archive, end + 12) == end
  for _ in 0..short_at(archive, end + 10) {
    (local, name_size) = (long_at(archive, at + 42), short_at(archive, at + 28))
    expect long_at(archive, at) == 0x02014b50 and long_at(archive, local) == 0x04034b50
    expect short_at(archive, at + 10) == 0
      and archive[at + 6..at + 32] == archive[local + 4..local + 30]
    start = local + 30 + name_size
    bytes = archive[start..start + long_at(archive, at + 20)]
    expect bytes.size == long_at(archive, at + 24)
      and crc.crc32(0, bytes) == archive.load_le32(at + 16)
    entries.push(Entry { name: archive[at + 46..at + 46 + name_size].utf8_lossy(), bytes })
    at += 46 + name_size
  }

  expect at == end
  entries
}

test "what's packed can be unpacked" (entries: List<Entry>) {
  expect unpack(pack(entries)) == entries
}
