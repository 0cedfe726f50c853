// The parts of a result that are read: what changed, and the sentence before and after.
import icons { Icon }
import ../rules/classify { Finding }
import ../rules/contract { Change, Sentence }
import ../rules/mismatches
import ../rules/redline { Side, text_of }

pub view ChangeList(changes: [Change]) {
  <div class="changes">
    for change in changes {
      <p class="change">
        <span class="deed">{change.description}</span>
        <Kinds findings={change.findings}/>
      </p>
      if not change.differences.is_empty() {
        <ul class="differences">
          for at, difference in change.differences key at {
            <li class="difference">
              <span class="wording">{difference.description}</span>
              <Kinds findings={difference.findings}/>
            </li>
          }
        </ul>
      }
    }
  </div>
}

view Kinds(findings: [Finding]) {
  for finding in findings key finding.kind {
    " "
    <span class="kind kind-{finding.kind.name}">
      // The period makes a screen reader pause between kinds.
      {finding.kind.label} <span class="pause">"."</span>
    </span>
  }
}

// Only the changes in `shown` are highlighted.
pub view BeforeAndAfter(sentence: Sentence, shown: [Change]) {
  <div class="sides">
    <Version sentence={sentence} side={:before} shown={shown}/>
    <Version sentence={sentence} side={:after} shown={shown}/>
    for at, warning in mismatches.warnings(text_of(sentence.pieces, :after)) key at {
      <p class="alert warning"><Icon name={icons.triangle_alert}/>{warning}</p>
    }
  </div>
}

// Some screen readers stop at every element, which would make "no, t" of a highlighted "not". So
// they get the sentence in one piece, and the eye gets a copy with highlights.
view Version(sentence: Sentence, side: Side, shown: [Change]) {
  live label = if side == :before { "Before" } else { "After" }
  live whole = sentence.whole(side)
  live absence = if side == :before { "Nothing was here." } else { "Nothing is left." }

  <p class="spoken sr-only">"{@label}: {if @whole.is_empty() { @absence } else { @whole }}"</p>
  <p class="version {side.name}" aria-hidden="true">
    <b class="eyebrow">{@label}</b>
    if @whole.is_empty() {
      <i class="muted">{@absence}</i>
    } else {
      <span class="contract-text">
        <span class="muted">"{sentence.lead_in.on(side)} "</span>
        for at, piece in sentence.pieces key at {
          <span class.changed={shown.any(change => change.piece == at)}>{piece.on(side)}</span>
        }
      </span>
    }
  </p>
}
