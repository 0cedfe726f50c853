// Writes Word's XML, and the file that holds it, for every test that needs them.
import crc
import ../rules/redline { Redline }
import ./word
import ./zip

// `tag` may have attributes after its name.
pub fn tagged(tag: Str, inside: Str) -> Text { "<{tag}>{inside}</{tag.cut(' ').0}>" }

pub fn run(text: Str, properties: Str = "") -> Text {
  "<w:r>{if_any("w:rPr", properties)}<w:t>{text}</w:t></w:r>"
}

pub fn paragraph(runs: Str, properties: Str = "") -> Text {
  "<w:p>{if_any("w:pPr", properties)}{runs}</w:p>"
}

// `marks` are those of its break, such as <w:ins/>.
pub fn marked_paragraph(marks: Str, runs: Str = "") -> Text {
  paragraph(runs, properties: tagged("w:rPr", marks))
}

fn if_any(tag: Str, inside: Str) -> Text {
  if inside.is_empty() { "" } else { tagged(tag, inside) }
}

const body_part = "word/document.xml"

pub fn document(body: Str) -> Text {
  "<?xml version='1.0'?>\n<w:document><w:body>{body}</w:body></w:document>"
}

// Each of the `others` has a name such as "styles", and its XML.
pub fn parts_with(body: Str, others: [(Str, Str)] = []) -> Map<Text, Text> {
  var parts = Map<Text, Text>()
  parts[body_part] = document(body)
  for (name, xml) in others { parts["word/{name}.xml"] = xml }
  parts
}

pub fn redline_with(body: Str, others: [(Str, Str)] = []) -> Redline {
  word.read(parts_with(body, others: others)) catch _ { panic("a test's XML is well formed") }
}

// Its one part is stored as it is. Only the fields that the page reads are filled in.
pub fn file_with(body: Str) -> List<u8> {
  xml = document(body)
  var file = concat([zip.signature, [u8(0); 26], xml])
  directory = file.size
  file.grow_by(16, 0)
  for field in [crc.crc32(0, xml), u32(xml.size), u32(xml.size), u32(body_part.size)] {
    file.put_le32(field)
  }

  file.grow_by(14, 0)
  file.extend(body_part)
  for field in [0x06054b50, 0, 0x10001, 0, u32(directory)] { file.put_le32(field) }
  file
}
