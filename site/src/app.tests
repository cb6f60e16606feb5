import test_tabs { css }
import ./playing {
  click_cell, copy_link, go_to, is_chest_open, open_page, open_with_save, status_of,
}
import ./samples { wide_replies, wide_reply }

with test_tabs

test "random clicks and keys break nothing" {
  set_time_limit(2m)
  open_page(each("/", "/#workshop")).run_random_steps(60)
}

test "random clicks and keys break nothing among friends' chests" {
  set_time_limit(2m)
  tab = open_with_save("friends", wide_replies(3))
  tab.set_reduced_motion(true)
  go_to(tab, each("friends", wide_reply(0)))
  tab.run_random_steps(60)
}

test "How to play explains the list and writing back" {
  tab = open_page("/")
  tab.click("How to play")
  expect tab.texts(css("dialog h3")) == ["From friends", "Writing back"]
  for control in ["Remove", "Find a chest", "Write back", "See how"] {
    expect tab.has_text(css("dialog"), control)
  }
}

test "README.md's example goes as it says" {
  set_time_limit(2m)
  tab = open_page("/")
  for row in [0, 1] { click_cell(tab, :left, 1, row) }
  expect tab.count(css(".side-left .unmatched")) == 6
  click_cell(tab, :right, 0, 0)
  for _ in 0..2 { tab.click("Turn the right tile") }
  click_cell(tab, :right, 2, 1)
  expect is_chest_open(tab)
  expect status_of(tab) == "A match of 6 squares wins the gold ribbon! None is smaller."

  tab.click("Lock a message")
  tab.type("Your message", "Tea at four?")
  friend = open_page("/#{copy_link(tab)}")
  expect friend.is_visible("A message from a friend is locked inside")
  expect friend.texts(css(".tray h2")) == ["Mitten", "Swan"]
}
