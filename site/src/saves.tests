import json
import test_tabs { css, wait }
import ./boards { Layout }
import ./cell { Cell }
import ./pictures { tiles_of }
import ./playing { is_chest_open, keys, open_first_chest, open_page }

with test_tabs

test "each chest keeps its own tiles through a reload" {
  tab = open_page("/")
  open_first_chest(tab)
  tab.click("Chest 2, Block and Boot")
  keys(tab, :right, "enter")
  tab.reload()
  wait(1s)
  expect tab.texts(css(".tally")) == ["0 tiles", "1 tile"]
  tab.back()
  expect is_chest_open(tab)
}

test "saved tiles that overlap, or lie far off the board, don't open the chest" {
  far = [Int.min_value(), 0, Int.max_value()].map(x => Cell { y: 0, x })
  layout = Layout {
    left: tiles_of("aaa/bbb") + [far],
    right: tiles_of("aa/a") + tiles_of(".aa/..a") + tiles_of("a/aa"),
  }

  tab = open_page("/")
  progress = json.encode(Progress { latest: layout, best: layout })
  tab.store(:local, "progress", "\{\"1\": {progress}}")
  tab.reload()
  wait(1s)
  expect tab.texts(css(".tally")) == ["2 tiles", "1 tile"] and not is_chest_open(tab)
}

test "the chest still opens when nothing can be saved" {
  tab = open_page("/")
  tab.set_storage_full(true)
  open_first_chest(tab)
  expect is_chest_open(tab)
}
