import ../readers/marked_text
import ./contract { Contract }
import ./redline { Piece }
import ./sentences { Site }

pub fn pieces_in(marked: Str) -> List<Piece> { marked_text.read(marked).paragraphs[0].pieces }

// The site of the first change in a marked sentence.
pub fn site_in(marked: Str) -> Site { sentences.sites(pieces_in(marked))[0].site }

// Random text seldom spells anything, so generated sentences are built from these.
table Scrap  | text: Str {
  space      | " "
  stop       | ". "
  point      | "."
  comma      | ","
  no         | "no"
  capital_no | "No"
  t          | "t"
  can        | "can"
  apostrophe | "’"
  one        | "1"
  zeros      | "000"
  dollar     | "$"
  fee        | " Fee "
  shall      | " shall "
}

pub type Stroke = keep(Scrap) | insert(Scrap) | strike(Scrap) | exchange(Scrap, Scrap)

pub fn pieces_from(strokes: [Stroke]) -> List<Piece> {
  strokes.map(stroke => match stroke {
    :keep(scrap) => Piece.kept(scrap.text)
    :insert(scrap) => Piece.edited(redline.Edit { added: scrap.text })
    :strike(scrap) => Piece.edited(redline.Edit { removed: scrap.text })
    :exchange(gone, come) => Piece.edited(redline.Edit { removed: gone.text, added: come.text })
  })
}

pub fn contract_in(marked: Str) -> Contract { Contract(marked_text.read(marked)) }
