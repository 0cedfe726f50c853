// Python's zipfile packed this, so it doesn't share any mistake of the reader's.
const lease: [u8] = embed "lease.docx"

expect (entries(lease) else []).map(it => it.name)
  == ["[Content_Types].xml", "_rels/.rels", "word/document.xml", "word/numbering.xml"]

expect entries(lease[..lease.size - 30]) is none

test "a damaged archive is refused or read, and never panics" (at: u16, byte: u8) {
  var damaged: List<u8> = copy lease
  damaged[Int(at) % lease.size] = byte
  expect (entries(damaged) else []).all(entry => entry.packed.size < lease.size)
}
