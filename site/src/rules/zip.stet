// Packs a few files into a ZIP, without compressing them.
import crc

pub data Entry { name: Text, bytes: List<u8> }

// Version 1.0 of the format can read this.
const version: u16 = 10

// 1 January 1980, the earliest there is, so that the same map always makes the same file.
const date: u16 = 0x21

pub fn pack(entries: [Entry]) -> List<u8> {
  var out = List<u8>(), directory = List<u8>()
  for entry in entries {
    header = header_of(entry)
    directory.extend("PK\u{1}\u{2}")
    directory.put_le16(version)
    directory.extend(header)
    directory.grow_by(10, 0)  // It has no comment, disk number or attributes.
    directory.put_le32(u32(out.size))
    directory.extend(entry.name)
    out.extend(concat(["PK\u{3}\u{4}", header, entry.name, entry.bytes]))
  }

  directory_start = out.size
  out.extend(directory)
  out.extend("PK\u{5}\u{6}")
  out.put_le32(0)  // There's only one disk.
  out.put_le16(u16(entries.size))
  out.put_le16(u16(entries.size))
  out.put_le32(u32(directory.size))
  out.put_le32(u32(directory_start))
  out.put_le16(0)  // There's no comment.
  out
}

// The part that comes both before a file and in the directory.
fn header_of(entry: Entry) -> List<u8> {
  var out = List<u8>()
  out.put_le16(version)
  out.grow_by(6, 0)  // It has no flags, compression or time of day.
  out.put_le16(date)
  out.put_le32(crc.crc32(0, entry.bytes))
  out.put_le32(u32(entry.bytes.size))
  out.put_le32(u32(entry.bytes.size))
  out.put_le16(u16(entry.name.size))
  out.put_le16(0)  // It has no extra field.
  out
}
