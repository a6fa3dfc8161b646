// A tab can only press a US keyboard's keys, so these make the events themselves.

fn order_of(event: KeyEvent) -> Order? {
  var heard = shortcuts.Listener()
  order_for(edit heard, event)
}

test "a Russian layout's keys go by their place, and a German one's by their letter" {
  expect order_of(KeyEvent { key: "z", code: "KeyY" }) == :undo
  expect order_of(KeyEvent { key: "в", code: "KeyD" }) == :go(:east)
  expect order_of(KeyEvent { key: "я", code: "KeyZ" }) == :undo
}
