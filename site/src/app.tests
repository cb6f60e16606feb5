import test_tabs { css, wait }
import ./playing { link_to, open_first_chest, open_page, unsettled }

with test_tabs

test "each screen fits a phone and a tablet" {
  set_time_limit(2m)
  tab = open_page("/")
  for address in ["/#12", "/#{link_to(unsettled())}", "/#workshop"] {
    tab.visit(address)
    wait(1s)
    for width in [340, 660, 1080] {
      tab.resize(width, 700)
      expect not tab.overflows_horizontally(css("html"))
    }
  }
}

test "on a phone, the chest comes into view when it opens" {
  set_time_limit(2m)
  tab = open_page("/")
  tab.set_reduced_motion(true)
  tab.resize(360, 560)
  open_first_chest(tab)
  tab.click("Undo")
  expect tab.bounding_box(css(".stage")).y < 0.0
  tab.click("Redo")
  expect tab.bounding_box(css(".letter")).y >= 0.0
}

test "on a phone, the shelf scrolls to the current chest" {
  tab = open_page("/")
  tab.resize(360, 560)
  tab.visit("/#12")
  expect tab.bounding_box(css(".shelf [aria-current]")).x < 300.0
}

test "random clicks and keys break nothing" {
  set_time_limit(2m)
  open_page(each("/", "/#workshop")).run_random_steps(60)
}
