#!/bin/sh
# Nothing in a style sheet may be animated for a player who has asked for less motion. This reads
# the sheets, since a page test only sees a transition once it's over.
awk '
  /^@media \(prefers-reduced-motion: no-preference\) \{$/ { is_allowed = 1 }
  /^}/ { is_allowed = 0 }
  /(animation|transition)[a-z-]*:/ && !is_allowed {
    print FILENAME ":" FNR ": this runs with reduced motion too"
    has_failed = 1
  }
  END { exit has_failed }
' site/style.css site/src/*.css
