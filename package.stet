stet 56 sha384:658c0ceddce032c2ec93ad0d6c2df790ca35b82e3f3ce2910de0543e517042ed50e513aa28f6096ac7d51be6bb79e9c1

// The sites that the page may load from or send to. It checks each address against this as it runs (stet doc NEEDS, Pages).
limits site
  may connect to self
  // A contract is privileged, so nothing may send it anywhere, and only three small files may save.
  nobody may use Http, Nav, Dom.load, Dom.link
  only site/src/state/flags, site/src/state/commands, site/src/state/sittings may use Storage

ui site/
