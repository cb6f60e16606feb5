import test_tabs { css }
import ./playing { go_to, open_page, open_with_save }
import ./samples { wide_replies, wide_reply }

with test_tabs

test "random clicks and keys break nothing" {
  set_time_limit(2m)
  open_page(each("/", "/#workshop")).run_random_steps(60)
}

test "random clicks and keys break nothing among friends' chests" {
  set_time_limit(2m)
  tab = open_with_save("friends", wide_replies(3))
  tab.set_reduced_motion(true)
  go_to(tab, each("friends", wide_reply(0)))
  tab.run_random_steps(60)
}

test "How to play explains the list and writing back" {
  tab = open_page("/")
  tab.click("How to play")
  expect tab.texts(css("dialog h3")) == ["From friends", "Writing back"]
  for control in ["Remove", "Find a chest", "Write back", "See how"] {
    expect tab.has_text(css("dialog"), control)
  }
}
