// Which way a friend's words run.
import test_tabs { BrowserTab, css }
import ./letter { Letter }
import ./link { pack }
import ./pictures { pair_of, twelve_squares }
import ./playing { open_with_save }
import ./progress { Progress }

with test_tabs

fn open_reply(letter: Letter) -> BrowserTab {
  tiles = twelve_squares().layout()
  id = pack(pair_of(:stick, :corner), letter, best: twelve_squares())
  tab = open_with_save(id, Progress { latest: tiles, best: tiles })

  // This also moves the test to Chromium, since the simulated browser gives a <bdi> no direction.
  expect not tab.overflows_horizontally(css(".letter p"))
  tab
}

test "an Arabic letter with some French in it runs from the right, and nothing else does" {
  set_time_limit(2m)
  message = "نلتقي في café Roma الساعة الرابعة!"
  tab = open_reply(Letter { from: "Ada", message })
  expect tab.texts(css(":dir(rtl)")) == [message]
}
