import icons { Icon }
import site
import widgets/shortcuts
import widgets/toasts
import ./state/announcer { Announcer }
import ./state/commands
import ./state/flags
import ./state/review
import ./state/sittings
import ./views/help { Help }
import ./views/welcome { Welcome }
import ./views/workspace { Workspace }

const config = site.Config { base: "./" }

// The page only saves a flag, a choice of keys or a bookmark, and none holds a contract's text.
claim never uses Storage.set except [flags.save, commands.choose_key_style, sittings.save]
claim never uses network

view Page() {
  <div class="page" on.keydown={commands.press(event)}>
    <header class="masthead">
      <p class="wordmark"><Icon name={icons.scale}/>"The Changes That Matter"</p>
      if review.is_open {
        <button class="ghost" on.click={review.put_aside()}>
          <Icon name={icons.folder_open}/>"Open another"
        </button>
      }
      <button class="ghost" on.click={commands.show(:help)}>
        <Icon name={icons.keyboard}/>"Help and keys"
      </button>
    </header>
    if review.is_open { <Workspace/> } else { <Welcome/> }
    <Announcer/>
    <toasts.ToastList/>
    if commands.overlay == :help { <Help/> }
    if commands.overlay == :palette {
      <shortcuts.Palette
        commands={commands.available}
        on.run={commands.run(value)}
        on.close={commands.show(none)}
      />
    }
  </div>
}
