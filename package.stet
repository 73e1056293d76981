stet 56 sha384:658c0ceddce032c2ec93ad0d6c2df790ca35b82e3f3ce2910de0543e517042ed50e513aa28f6096ac7d51be6bb79e9c1

// The sites that the page may load from or send to. It checks each address against this as it runs (stet doc NEEDS, Pages).
limits site
  may connect to self

  // The log is sent nowhere: not in a request, nor in the address of a page, a picture or a link.
  nobody may use Http, Nav, Dom.load, Dom.link

  // No other file can write over the saved log, and so get round the claim in app.stet.
  only site/src/state/rider, site/src/state/plan may use Storage

ui site/
