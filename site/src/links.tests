import test_tabs { becomes_true, css, open_tab, wait }
import ./designs { link_to }
import ./steps {
  bellhop, click_board, follow_link, open_board, open_hotel, open_link, place_of, press_all, report,
  score, store_draft,
}

with test_tabs

test "a copied link opens the same floor in another browser" {
  tab = open_board()
  tab.click("Copy link")
  expect tab.is_visible("The link is copied. Whoever opens it can play this floor.")
  (_, some(fragment)) = (tab.copied() else "").cut('#') else panic("the link has no fragment")
  friend = open_tab("/#{fragment}", browser: "friend")
  wait(1s)
  expect friend.texts(css("h2")) == ["The Missing Floor"] and score(friend) == ["0", "3", "–"]
  expect place_of(friend, "Colonel Sapphire") == (250.0, 350.0)
}

test "the board says that its link is copied for five seconds, or until the design changes" {
  tab = open_board()
  tab.click("Copy link")
  wait(4s)
  expect report(tab).starts_with("The link is copied.")
  wait(2s)
  expect report(tab) == "This can be cleared, and its par is 3."
  for button in ["Copy link", "Clear"] { tab.click(button) }
  expect report(tab) == "Start with a door. The floor comes with it."
}

test "a floor from a link can be cleared, and leaves the player's own draft alone" {
  tab = open_link(designs.old_front_door)
  press_all(tab, "right down")
  tab.click("To the drawing board")
  expect tab.count(css("[data-door]")) == 3 and tab.address() == "/"
}

test "Play again on a friend's floor keeps its link, can be undone, and records no result" {
  tab = open_link(designs.par_one)
  press_all(tab, "up")
  tab.click("Play again")
  wait(4s)
  expect score(tab) == ["0", "1", "–"] and bellhop(tab) == (5.0, 6.0)
  expect tab.address() == link_to(designs.par_one)
  press_all(tab, "z")
  expect score(tab) == ["1", "1", "–"] and tab.is_visible(css(".ending"))
}

test "a link that's damaged or hopeless says so, and opens the hotel as usual" {
  (design, excuse) = each(
    (designs.damaged, "That link is damaged, so its floor can't be opened."),
    (designs.hopeless, "The concierge couldn't clear the floor in that link, so it stays shut."),
  )
  tab = open_link(design)
  wait(1s)
  expect tab.is_visible(excuse) and tab.texts(css("h2")) == ["The Front Door"]
}

test "leaving the waiting room is final" {
  tab = open_link(designs.penthouse)
  expect tab.count(css(".waiting")) == 1
  tab.click("Floor 2, The Vestibule")
  wait(10s)
  expect tab.texts(css("h2")) == ["The Vestibule"]
}

test "a link that the concierge gives up on stays shut, and the hotel opens as usual" {
  set_time_limit(120s)
  tab = open_link(designs.endless)
  wait(1s)
  expect tab.count(css(".waiting")) == 1
  expect becomes_true(10s, () => tab.count(css(".waiting")) == 0)
  expect tab.is_visible("The concierge couldn't clear the floor in that link, so it stays shut.")
  expect tab.texts(css("h2")) == ["The Front Door"] and tab.address() == "/"
  press_all(tab, "right")
  expect score(tab)[0] == "1"
}

test "going back from the waiting room finds the game as it was, and no refusal comes later" {
  set_time_limit(120s)
  tab = open_hotel()
  press_all(tab, "right")
  follow_link(tab, designs.endless)
  wait(500ms)
  expect tab.count(css(".waiting")) == 1
  tab.back()
  always(
    () => tab.count(css(".waiting")) == 0 and not tab.has_text(css("body"), "stays shut"),
    () => wait(10s),
  )
  expect tab.texts(css("h2")) == ["The Front Door"] and score(tab)[0] == "1"
}

test "a link that's cut short is refused, and doesn't open an easier floor" {
  tab = open_hotel()

  // The suitcase is the last thing on the board, and the floor can be cleared without it.
  store_draft(tab, "bbhaaacaoaciccl")
  click_board(tab)
  tab.click("Copy link")
  (_, some(fragment)) = (tab.copied() else "").cut('#') else panic("the link has no fragment")
  friend = open_tab("/#{fragment[..fragment.size - each(3, 6)]}", browser: "friend")
  wait(1s)
  expect friend.texts(css("h2")) == ["The Front Door"]
  expect friend.is_visible("That link is damaged, so its floor can't be opened.")
}

type RefusingCopier {}

RefusingCopier is Copier {
  fn put(self, _text: Str) -> Copier.put { :refused }
}

test "a link that the browser won't copy is put in a field, where the keyboard can copy it"
    with Copier = RefusingCopier {} {
  tab = open_board()
  tab.press_in("Copy link", "enter")
  expect tab.is_focused("Link") and tab.value("Link").ends_with(link_to(designs.par_three))
  tab.press("escape")
  expect tab.count(css("dialog")) == 0 and tab.is_focused("Copy link")
}
