// What a change can touch. A minor kind is one that "what matters" sets aside. A change that fits
// no kind is `other`, which isn't minor, so the page only sets aside what it has recognized.
import json { Json }

pub table Kind     | label: Str              | is_minor: Bool {
  amount           | "Amount"                | false
  date             | "Date or deadline"      | false
  number           | "Altered number"        | false
  dropped_negation | "Dropped negation"      | false
  added_negation   | "Added negation"        | false
  obligation       | "Obligation"            | false
  definition       | "Definition"            | false
  term             | "Use of a defined term" | false
  reference        | "Cross-reference"       | false
  moved            | "Moved or retyped"      | false
  other            | "Other wording"         | false
  stock_phrase     | "Stock phrase"          | true
  punctuation      | "Punctuation"           | true
  cosmetic         | "Cosmetic"              | true
}

pub Kind is Json
