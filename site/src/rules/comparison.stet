// Words and classes each difference between a pair's halves, as if it were a change of its own.
import ./classify { Finding, Setting }
import ./contract { Gist, Sentence, distinct }
import ./describe { describe_difference }
import ./differences
import ./passages { Pair, Passage }
import ./promises { all_words_of }
import ./redline { Edit, Side }
import ./safeguard
import ./sentences { Excerpt, Located, Site, Span, edits_in }
import ./terms { Glossary }

pub data Difference { tracked: Edit, findings: List<Finding>, description: Text }

pub fn differences_in(
  pair: Pair,
  all: [Sentence],
  glossary: Glossary,
  may_define: Bool,
) -> List<Difference> {
  // The differences are complete: they're the marks of a text that reads as the old passage with
  // all of them rejected, and as the new one with all of them accepted.
  claim if differences.marked(pair.deleted.text(), pair.inserted.text()) returns pieces {
    result.map(it => it.tracked) == edits_in(pieces)
      and all_words_of(pieces, :before) == pair.deleted.text().bytes
      and all_words_of(pieces, :after) == pair.inserted.text().bytes
  }

  // So there's always one if the passages differ at all.
  claim if result.is_empty() { pair.deleted.text() == pair.inserted.text() }

  located = sentences.sites(differences.marked(pair.deleted.text(), pair.inserted.text()))
  if located.is_empty() { return [] }
  (source, target) = (Half(pair.deleted, :before, all), Half(pair.inserted, :after, all))
  var found = List<Difference>()
  for Located { tracked, site, .. } in located {
    (before, after) = (source.spot(site.before.span), target.spot(site.after.span))
    near = Site { before: before.excerpt, after: after.excerpt }.close_up()
    is_guarded = source.is_guarded(site.before.span, near.is_break())
      or target.is_guarded(site.after.span, near.is_break())
    named = if may_define { before.defines + after.defines } else { [] }
    setting = Setting {
      defines: distinct(named.map(term => glossary.name_of(term))),
      is_under_duty: source.is_under_duty or target.is_under_duty,
      binds_before: before.is_binding,
      binds_after: after.is_binding,
      is_in_caption: before.is_in_caption or after.is_in_caption,
      guarded_site: if is_guarded { near } else { none },
    }

    findings = classify.classify(near, glossary, setting)
    description = describe_difference(tracked, near, setting.guarded_site, findings)
    found.push(Difference { tracked, findings, description })
  }

  found
}

// A passage, with what's worked out once for all of its differences.
type Half {
  paragraph: Text,
  lower: Text,
  // Where the passage starts in the paragraph.
  start: Size,
  sentences: List<(Span, Gist)>,
  defines: List<Text>,
  is_under_duty: Bool,
  caption_size: Int,
}

fn Half.new(passage: Passage, side: Side, all: [Sentence]) -> Half {
  (paragraph, home) = (passage.excerpt.sentence, all[passage.sentence])
  Half {
    paragraph,
    lower: paragraph.lower_ascii(),
    start: passage.excerpt.span.start,
    sentences: passage.sentence_spans().map(span => (span, Gist(span.of(paragraph)))),
    defines: home.defines.terms(),
    is_under_duty: home.is_under_duty(side),
    caption_size: all[home.paragraph].caption_sizes[Int(side)],
  }
}

// One side of a difference, in the sentence that it's in, or the several that it spans.
data Spot { excerpt: Excerpt, defines: List<Text>, is_binding: Bool, is_in_caption: Bool }

// These two take a span of the passage.
fn Half.spot(self, inner: Span) -> Spot {
  span = @in_paragraph(inner)
  first_word = span.end - span.of(@paragraph).trim_start().size
  first = @sentences.find_last_where(
    it => it.0.start <= min(first_word, max(span.start, span.end - 1))
  ) else 0
  last = @sentences.find_last_where(it => it.0.start < span.end) else 0
  around = @sentences[first..max(first, last) + 1]
  (start, end) = (min(around[0].0.start, span.start), around[around.size - 1].0.end)
  named = around.flat_map(((whole, gist)) => {
    gist.terms_at(Span { start: max(span.start - whole.start, 0), end: span.end - whole.start })
  })

  Spot {
    excerpt: Excerpt(@paragraph[start..span.start], span.of(@paragraph), @paragraph[span.end..end]),
    defines: named + @defines,
    is_binding: around.any(it => it.1.is_binding),
    is_in_caption: span.end <= @caption_size,
  }
}

fn Half.is_guarded(self, inner: Span, is_break: Bool) -> Bool {
  safeguard.touches_in(@lower, @in_paragraph(inner), is_break)
}

fn Half.in_paragraph(self, inner: Span) -> Span {
  Span { start: @start + inner.start, end: @start + inner.end }
}
