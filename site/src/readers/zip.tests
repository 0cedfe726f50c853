// Python's zipfile packed this, so it doesn't share any mistake of the reader's.
const lease: [u8] = embed "lease.docx"

expect (entries(lease) else []).map(it => it.name)
  == ["[Content_Types].xml", "_rels/.rels", "word/document.xml", "word/numbering.xml"]

expect entries(lease[..lease.size - 30]) is none

test "a damaged archive is refused or read, and never panics" (at: u16, byte: u8) {
  var damaged: List<u8> = copy lease
  damaged[Int(at) % lease.size] = byte
  expect (entries(damaged) else []).all(entry => entry.packed.size < lease.size)
}

// A directory that lists one stored file of `size` bytes over and over.
fn listed_often(times: u16, size: u16) -> List<u8> {
  var archive = List.filled(30 + Int(size), u8(0))
  directory = archive.size
  for _ in 0..times {
    archive.grow_by(20, 0)
    archive.put_le32(size)
    archive.grow_by(22, 0)
  }

  archive.extend(directory_signature)
  archive.grow_by(6, 0)
  archive.put_le16(times)
  archive.put_le32(0)
  archive.put_le32(u32(directory))
  archive
}

expect entries(listed_often(1, 500))?.size == some(1)
expect entries(listed_often(1000, 60000)) is none
