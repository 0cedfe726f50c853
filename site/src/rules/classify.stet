// Says what a change touches.
import unicode
import ./capitals
import ./figures { Mention }
import ./kinds { Kind }
import ./phrases
import ./promises { changes_digit_or_negation }
import ./references
import ./safeguard
import ./sentences { Excerpt, Site, Span }
import ./terms { Glossary }
import ./tokens { Token }

// One thing that a change touches, with the phrases of that kind that it had and that it leaves.
pub data Finding { kind: Kind, before: List<Text> = [], after: List<Text> = [] }

// What the rest of the contract says about a change's place.
pub data Setting {
  // The terms whose definitions the change is in.
  defines: List<Text> = [],
  // The change is in a list whose opening words bind someone, such as "Supplier shall:".
  is_under_duty: Bool = false,
  // Its own sentence does so, perhaps further off than its site goes.
  binds_before: Bool = false,
  binds_after: Bool = false,
  is_in_caption: Bool = false,
  // If it touches a digit or a negating word in the contract's running text, this is its site
  // there.
  guarded_site: Site? = none,
}

pub fn classify(site: Site, glossary: Glossary, setting: Setting) -> List<Finding> {
  // Every change has a kind, so there's always a filter that finds it.
  claim result.size > 0

  // A change to a digit or a negating word is never cosmetic.
  claim if changes_digit_or_negation(site) {
    every it in result { it.kind != :cosmetic }
  }

  // Nor is it set aside under any other name.
  claim if changes_digit_or_negation(site) {
    every it in result { not it.kind.is_minor }
  }

  // That also goes for one that's past the sentence's edge.
  claim if setting.guarded_site is not none {
    every it in result { not it.kind.is_minor }
  }

  // A cosmetic change leaves every word and mark, whether the others are accepted or rejected.
  claim if any it in result { it.kind == :cosmetic } { keeps_tokens(site) }

  if minor_kind(site, glossary, setting) is some(kind) { return [Finding { kind }] }

  // What a paragraph's break does can only be seen with the words that come after it.
  read_in = if site.is_break() and setting.guarded_site is some(wider) { wider } else { site }
  findings = substance(read_in, glossary, setting)
  if findings.is_empty() { [Finding { kind: :other }] } else { findings }
}

fn minor_kind(site: Site, glossary: Glossary, setting: Setting) -> Kind? {
  if setting.guarded_site is not none or safeguard.touches_digit_or_negation(site) { return none }

  // A break is punctuation, whatever words it joins or parts.
  if site.is_break() and not keeps_tokens(site) {
    return if setting.defines.is_empty() { :punctuation } else { none }
  }

  if not keeps(site, text => glossary.uses_in(tokens.split(text)).map(it => it.term)) {
    return none
  }

  if alters_reference(site) { return none }
  if not setting.is_in_caption and alters_capital(site) { return none }
  if keeps_tokens(site) { return :cosmetic }

  gone = tokens.affected(site.before, site.after.changed())
  come = tokens.affected(site.after, site.before.changed())
  if phrases.is_stock_swap(gone, come) { return :stock_phrase }

  // Even a comma in a definition reaches every clause that uses the term.
  if not setting.defines.is_empty() { return none }
  if keeps_words(site) { :punctuation } else { none }
}

fn keeps_tokens(site: Site) -> Bool { keeps(site, token_texts) }

fn keeps_words(site: Site) -> Bool {
  keeps(site, text => token_texts(text).filter(it => not is_punctuation(it)))
}

fn alters_capital(site: Site) -> Bool {
  (gone, come) = (site.before.changed(), site.after.changed())
  "{gone}{come}".char_list().any(c => unicode.is_upper(c))
    and keeps_words(site)
    and (capitals.is_altered(site.before, come) or capitals.is_altered(site.after, gone))
}

fn alters_reference(site: Site) -> Bool {
  references.is_altered(site.before, site.after.changed())
    or references.is_altered(site.after, site.before.changed())
}

// Whether `reading` is the same with and without the change, on both sides of its neighbors.
fn keeps(site: Site, reading: fn(Str) -> List<Text>) -> Bool {
  Site { before, after } = site
  reading(before.sentence) == reading(before.replaced_by(after.changed()).sentence)
    and reading(after.sentence) == reading(after.replaced_by(before.changed()).sentence)
}

fn token_texts(text: Str) -> List<Text> { tokens.split(text).map(token => token.text) }

fn is_punctuation(token: Str) -> Bool { token.size == 1 and ",.;:()-'\"\n".has(token[0]) }

fn changed_tokens(excerpt: Excerpt) -> List<Token> {
  tokens.split(excerpt.sentence).filter(token => token.span.overlaps(excerpt.span))
}

// A phrase that a change touches.
data Touch { kind: Kind, text: Text }

fn substance(site: Site, glossary: Glossary, setting: Setting) -> List<Finding> {
  claim every it in result { not it.kind.is_minor }

  before = touches(site.before, site.after.changed(), glossary, :dropped_negation)
  after = touches(site.after, site.before.changed(), glossary, :added_negation)
    + setting.defines.map(term => Touch { kind: :definition, text: term })
  is_relabeled = alters_reference(site)
  is_reworded = (rewords_duty(site.before, setting.is_under_duty or setting.binds_before)
      or rewords_duty(site.after, setting.is_under_duty or setting.binds_after))
    and not (is_relabeled and keeps_words(site))
  var findings = List<Finding>()
  for kind in Kind.all {
    if kind.is_minor { continue }
    (gone, come) = if kind == :reference and is_relabeled {
      (references.around(site.before), references.around(site.after))
    } else {
      (texts_of(kind, before), texts_of(kind, after))
    }

    // A number that was only retyped still shows up as an amount, a date or a reference.
    if kind == :number and gone == come { continue }
    if gone.size + come.size > 0 or (kind == :obligation and is_reworded) {
      findings.push(Finding { kind, before: gone, after: come })
    }
  }

  findings
}

fn texts_of(kind: Kind, all: [Touch]) -> List<Text> {
  all.filter(it => it.kind == kind).map(it => it.text)
}

// A phrase that the change only borders is touched if it would be different with `alternative`, as
// "shall" is when " not" comes after it.
fn touches(excerpt: Excerpt, alternative: Str, glossary: Glossary, negation: Kind) -> List<Touch> {
  other = excerpt.replaced_by(alternative)
  regardless = nearby(other, glossary, negation).map(it => it.0)
  touched = nearby(excerpt, glossary, negation)
    .filter(((touch, span)) => span.overlaps(excerpt.span) or not regardless.has(touch))
  opposites = phrases.opposites(changed_tokens(excerpt), tokens.affected(other, excerpt.changed()))
  touched.map(it => it.0) + opposites.map(text => Touch { kind: negation, text })
}

fn nearby(excerpt: Excerpt, glossary: Glossary, negation: Kind) -> List<(Touch, Span)> {
  mentions(excerpt.sentence, glossary, negation)
    .filter(it => it.span.meets(excerpt.span))
    .map(
      it => (Touch { kind: it.kind, text: excerpt.sentence[it.span.start..it.span.end] }, it.span)
    )
}

fn mentions(sentence: Str, glossary: Glossary, negation: Kind) -> List<Mention> {
  all = tokens.split(sentence)
  found = figures.find(all)
  phrases.governing_words(all, found)
    + found
    + figures.numbers(all)
    + phrases.negations(all, negation)
    + phrases.obligations(all)
    + glossary.uses_in(all).map(it => Mention { kind: :term, span: it.span })
}

// Whether the sentence binds someone, and the change alters a word that isn't part of a figure.
fn rewords_duty(excerpt: Excerpt, is_bound: Bool) -> Bool {
  all = tokens.split(excerpt.sentence)
  if not is_bound and not phrases.is_binding(all) { return false }
  found = figures.find(all)
  changed_tokens(excerpt).any(token => {
    token.sort == :word and not found.any(figure => figure.span.overlaps(token.span))
  })
}
