approve "National crisis line"

piece listeners {
  ring "Listeners" {
    unanswered { fallback "National crisis line" }
  }
}

piece closed {
  say "We're closed now, so we're putting you through to the national line."
  fallback "National crisis line"
}
