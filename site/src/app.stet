import icons { Icon }
import site
import ./state/announcer { Announcer }
import ./state/review
import ./views/welcome { Welcome }
import ./views/workspace { Workspace }

const config = site.Config { base: "./" }

view Page() {
  <div class="page">
    <header class="masthead">
      <p class="wordmark"><Icon name={icons.scale}/>"The Changes That Matter"</p>
    </header>
    if review.is_open { <Workspace/> } else { <Welcome/> }
    <Announcer/>
  </div>
}
