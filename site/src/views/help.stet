import widgets/dialog
import widgets/shortcuts
import ../state/commands { KeyStyle }

pub view Help() {
  <dialog.Dialog class="wide-dialog" aria-labelledby="help" on.close={commands.show(none)}>
    <div class="stack">
      <div class="row">
        <h2 id="help" tabindex="-1" autofocus>"Help"</h2>
        <button type="button" class="end" on.click={commands.show(none)}>"Close"</button>
      </div>
      <div class="columns">
        <Guide/>
        <Keys/>
      </div>
    </div>
  </dialog.Dialog>
}

pub view KeyHints() {
  if commands.key_style.prefix is some(prefix) {
    <p class="muted wide-only">
      "Press " <shortcuts.KeyCaps keys="{prefix}m"/> " for what matters, "
      <shortcuts.KeyCaps keys="{prefix}j"/> " and " <shortcuts.KeyCaps keys="{prefix}k"/>
      " to step through the results, or " <shortcuts.KeyCaps keys="{prefix}h"/> " for help."
    </p>
  }
}

view Guide() {
  <div class="stack">
    <h3>"With a screen reader"</h3>
    <p>
      "Each result is a level 3 heading, so your heading keys step through them. "
      "Browse mode keeps single letters for itself, so choose Alt and Shift if you want the shortcuts there."
    </p>
    <h3>"Coming back"</h3>
    <p>
      "The page picks up where you left off. Open a contract again in this browser, and your filters, "
      "your flags and your place among the results come back, with nothing to press. “Show all” clears "
      "the filters and keeps your place."
    </p>
    <h3>"Moved or retyped"</h3>
    <p>
      "Such a passage is read by what differs in it, and has the kinds of those differences. So an amount "
      "that only moved isn’t found by “Only amounts”. Each half has a button that goes to the other."
    </p>
    <h3>"What is set aside"</h3>
    <p>
      "“Only what matters” hides three kinds of change. Cosmetic ones alter only spacing, the style of a quote "
      "or dash, or a capital such as the one that begins a sentence. Stock phrases are swaps such as “prior to” "
      "for “before”. The third is punctuation outside a definition or a cross-reference. A comma can still "
      "matter, so hear those if you have time."
    </p>
    <p>
      "A change to a digit or a negating word is never one of those. Nor is a change that the page "
      "doesn’t recognize, which it calls “Other wording”."
    </p>
  </div>
}

view Keys() {
  <div class="stack">
    <h3>"Shortcuts"</h3>
    <label>
      "Shortcut keys"
      <select value={commands.key_style} on.change={commands.choose_key_style(value)}>
        for style in KeyStyle.all { <option value={style.name}>{style.label}</option> }
      </select>
    </label>
    <p><shortcuts.KeyCaps keys="mod+k"/> " finds any of these commands by name."</p>
    <shortcuts.Sheet commands={commands.all}/>
  </div>
}
