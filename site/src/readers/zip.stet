// Unpacks the text files in a zip archive, which is what a .docx is. The browser does the
// inflating.
import browser
import crc
import ./elements { Malformed }

pub const signature = "PK\u{3}\u{4}"
const directory_signature = "PK\u{5}\u{6}"

// A few kilobytes of zip can claim to hold gigabytes, which would crash the tab.
const most_unpacked_bytes = 100_000_000

pub data TooLarge {}

data Entry { name: Text, is_deflated: Bool, checksum: Int, size: Int, packed: List<u8> }

pub fn unpack(archive: [u8], is_wanted: fn(Str) -> Bool) -> Map<Text, Text> {
  wanted = (entries(archive) else fail Malformed {}).filter(entry => is_wanted(entry.name))
  if wanted.sum(entry => entry.size) > most_unpacked_bytes { fail TooLarge {} }
  var files = Map<Text, Text>()
  for entry in wanted {
    bytes = await contents(entry) catch _ { fail Malformed {} }
    if crc.crc32(0, bytes) != entry.checksum { fail Malformed {} }
    files[entry.name] = bytes.utf8() else fail Malformed {}
  }

  files
}

fn contents(entry: Entry) -> List<u8> {
  if not entry.is_deflated { return entry.packed }
  stream = Blob([Uint8Array(entry.packed)]).stream().pipe_through(DecompressionStream(:deflate_raw))
  reader = stream.get_reader()
  var bytes = List<u8>()
  while await reader.read() is some(chunk) {
    bytes.extend((chunk.as<Uint8Array>() else panic("an inflated chunk is bytes")).list())
    if bytes.size > entry.size { fail Malformed {} }
  }

  bytes
}

// Reads the directory at the end of the archive. The offsets are from section 4.3 of PKWARE's
// APPNOTE.
fn entries(archive: [u8]) -> List<Entry>? {
  // A directory can list the same bytes over and over, which mustn't fill the tab's memory.
  claim if result is some(all) { all.sum(entry => entry.packed.size) <= archive.size }

  end = try directory_end(archive)
  var found = List<Entry>(), at = Int(try archive.le32(end + 16)), unclaimed = archive.size
  for _ in 0..Int(try archive.le16(end + 10)) {
    invariant 0 <= unclaimed and found.sum(entry => entry.packed.size) + unclaimed == archive.size

    name = try slice(archive, at + 46, try archive.le16(at + 28))
    header = Int(try archive.le32(at + 42))
    start = header + 30 + (try archive.le16(header + 26)) + (try archive.le16(header + 28))
    packed = try slice(archive, start, try archive.le32(at + 20))
    if packed.size > unclaimed { return none }
    unclaimed -= packed.size
    found.push(Entry {
      name: name.utf8_lossy(),
      is_deflated: (try archive.le16(at + 10)) != 0,
      checksum: try archive.le32(at + 16),
      size: try archive.le32(at + 24),
      packed,
    })

    at += 46 + name.size + (try archive.le16(at + 30)) + (try archive.le16(at + 32))
  }

  found
}

fn directory_end(archive: [u8]) -> Int? {
  for at in reverse 0..archive.size {
    if archive[at..].starts_with(directory_signature) { return at }
  }

  none
}

fn slice(bytes: [u8], start: Int, size: Int) -> [u8]? {
  if start + size <= bytes.size { bytes[start..start + size] } else { none }
}
