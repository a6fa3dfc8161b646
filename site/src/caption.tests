test "a report covers the advice until it's forgotten, or there's newer advice" {
  var caption = Caption()
  caption.advise("Push A.")
  caption.tell("Jammed!", is_about_jam: true)
  expect caption.line(false) == Line { text: "Jammed!", is_about_jam: true }
  if each(true, false) { caption.forget_report() } else { caption.advise("Push A.") }
  expect caption.line(false) == Line { text: "Push A." }
}

test "the search for a way back covers the advice, but not a report" {
  var caption = Caption()
  caption.advise("Push A.")
  expect caption.line(true).text == "The concierge is thinking…"
  caption.tell("Jammed!")
  expect caption.line(true).text == "Jammed!"
}
