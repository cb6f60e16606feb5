// Which way a friend's words run.
import test_tabs { BrowserTab, css }
import ./letter { Letter }
import ./link { pack }
import ./pictures { pair_of, twelve_squares }
import ./playing { go_to, open_with_save }
import ./samples { left_open, save_of }

with test_tabs

fn open_reply(letter: Letter) -> BrowserTab {
  id = pack(pair_of(:stick, :corner), letter, best: twelve_squares())
  tab = open_with_save(id, save_of([(id, left_open(twelve_squares()))]))

  // This also moves the test to Chromium, since the simulated browser gives a <bdi> no direction.
  expect not tab.overflows_horizontally(css(".letter p"))
  tab
}

test "an Arabic letter with some French in it runs from the right, and nothing else does" {
  set_time_limit(2m)
  message = "نلتقي في café Roma الساعة الرابعة!"
  tab = open_reply(Letter { from: "Ada", message })
  expect tab.texts(css(":dir(rtl)")) == [message]
}

// A row's line is cut from the far end of these, where the words run the other way.
test "wherever a letter or a name shows, it runs the way that its own first word does" {
  set_time_limit(3m)
  (message, is_from_the_right) = each(
    ("4:00 🎁 שלום,\nI will see you at the little café!", true),
    ("(١٢) Hello, نلتقي غدا في الساعة الرابعة في café!", false),
  )

  name = "علي (Ali)"
  tab = open_reply(Letter { from: name, message })
  from_the_right = css(":dir(rtl):not(mark)")
  expect tab.texts(from_the_right).join(" | ")
    == if is_from_the_right {
      "{name} | {message.replace("\n", " ")} | {name}"
    } else {
      "{name} | {name}"
    }

  tab.click("Clear")
  tab.click("See how")
  expect tab.texts(css("dialog :dir(rtl)")) == [name]
  tab.press("escape")
  expect tab.texts(from_the_right) == [name, name]
  tab.click("Write back")
  expect tab.texts(from_the_right) == [name]

  go_to(tab, "friends")
  tab.type("Find a chest", "café")
  expect tab.texts(from_the_right)
    == tab.texts(css(if is_from_the_right { ".sender, .excerpt" } else { ".sender" }))
  expect tab.count(css(".excerpt")) == 1
}
