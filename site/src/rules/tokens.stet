// Splits text into words, numbers and marks.
import unicode
import ./safeguard { is_numeral }
import ./sentences { Excerpt, Span }

pub type Sort = word | number | mark

// `text` is in lower case, with one style of quote and of dash, so it leaves out what's cosmetic.
pub data Token { text: Text, sort: Sort, span: Span, is_capitalized: Bool = false }

pub fn split(text: Str) -> List<Token> {
  chars = text.char_list()
  var tokens = List<Token>(), end = 0, is_in_word = false
  for at, c in chars {
    span = Span { start: end, end: end + c.utf8_size() }
    end = span.end
    is_word_part = unicode.is_word_char(c) or is_numeral(c) or is_part_of_number(chars, at)
    if is_word_part {
      if not is_in_word {
        tokens.push(Token { text: "", sort: :word, span, is_capitalized: unicode.is_upper(c) })
      }

      tokens[tokens.size - 1].extend(c)
    } else if c == '\n' or not c.is_space() {
      tokens.push(Token { text: "{plain(c)}", sort: :mark, span })
    }

    is_in_word = is_word_part
  }

  tokens
}

fn Token.extend(edit self, c: Char) {
  if not @text.is_empty() { @span.end += c.utf8_size() }
  @text.push_char(unicode.lower_char(plain(c)))
  if is_numeral(c) { @sort = :number }
}

// The text of the token at `at`, or "" if that's past either end.
pub fn text_at(tokens: [Token], at: Int) -> Str {
  if 0 <= at < tokens.size { tokens[at].text } else { "" }
}

// The tokens that a change covers, with any beside it that would be different with `alternative`.
// So deleting the hyphen of "e-mail" affects the whole word.
pub fn affected(excerpt: Excerpt, alternative: Str) -> List<Token> {
  regardless = near(excerpt.replaced_by(alternative)).map(token => token.text)
  near(excerpt).filter(token => token.span.overlaps(excerpt.span) or not regardless.has(token.text))
}

fn near(excerpt: Excerpt) -> List<Token> {
  split(excerpt.sentence).filter(token => token.span.meets(excerpt.span))
}

// This finds the marks in 1,000.50, 3/1/2027, 5:30, .5 and -2.
fn is_part_of_number(chars: [Char], at: Int) -> Bool {
  if not is_numeral(chars.get(at + 1) else ' ') { return false }
  previous = if at > 0 { chars[at - 1] } else { ' ' }
  if is_numeral(previous) { return plain(chars[at]) is '.' | ',' | '/' | ':' | '-' }
  plain(chars[at]) is '.' | '-' and (previous.is_space() or previous is '$' | '(')
}

table plain(c: Char) -> Char {
  '“' or '”'               => '"'
  '‘' or '’'               => '\''
  '‐' or '‑' or '–' or '—' => '-'
  else                     => c
}
