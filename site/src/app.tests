import test_tabs { css, open_tab }

with test_tabs

test "each door is drawn with its own number of wings" {
  tab = open_tab("/")
  expect tab.count(css("[aria-label='The Gallery'] [data-door=A] .wing")) == 4
  expect tab.count(css("[aria-label='The Gallery'] [data-door=B] .wing")) == 2
  expect tab.count(css("[aria-label='The Cloakroom'] [data-door=A] .wing")) == 3
}
