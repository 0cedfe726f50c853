// The parts of a result that are read: what changed, and the sentence before and after.
import icons { Icon }
import ../rules/contract { Change, Sentence }
import ../rules/mismatches
import ../rules/redline { Side, text_of }

pub view ChangeList(changes: [Change]) {
  <div class="changes">
    for change in changes {
      <p class="change">
        <span class="deed">{change.description}</span>
        for finding in change.findings key finding.kind {
          " "
          <span class="kind kind-{finding.kind.name}">
            // The period makes a screen reader pause between kinds.
            {finding.kind.label} <span class="pause">"."</span>
          </span>
        }
      </p>
    }
  </div>
}

// Only the changes in `shown` are highlighted.
pub view BeforeAndAfter(sentence: Sentence, shown: [Change]) {
  <div class="sides">
    <Version sentence={sentence} side={:before} shown={shown}/>
    <Version sentence={sentence} side={:after} shown={shown}/>
    for at, warning in mismatches.warnings(text_of(sentence.pieces, :after)) key at {
      <p class="alert warning"><Icon name={icons.triangle_alert}/>{warning}</p>
    }
  </div>
}

view Version(sentence: Sentence, side: Side, shown: [Change]) {
  <p class="version {side.name}">
    <b class="eyebrow">
      if side == :before { "Before: " } else { "After: " }
    </b>
    if text_of(sentence.pieces, side).is_blank() {
      <i class="muted">
        if side == :before { "Nothing was here." } else { "Nothing is left." }
      </i>
    } else {
      <SentenceText sentence={sentence} side={side} shown={shown}/>
    }
  </p>
}

// The highlights are spans, since a screen reader would break up the sentence to announce an <ins>
// or a <del>.
pub view SentenceText(sentence: Sentence, side: Side, shown: [Change] = []) {
  <span class="contract-text">
    if not sentence.lead_in.is_empty() {
      <span class="muted">"{text_of(sentence.lead_in, side).trim()} "</span>
    }
    for at, piece in sentence.pieces key at {
      <span class.changed={shown.any(change => change.piece == at)}>{piece.on(side)}</span>
    }
  </span>
}
