// What the workshop does with a message or a name that's over its limit.
import test_tabs { BrowserTab, css }
import ./letter { Letter }
import ./link { unpack }
import ./pictures { twelve_squares }
import ./playing { copy_link, go_to, open_with_save, reload }
import ./progress { Progress }
import ./samples { adas_link, save_of }

with test_tabs

fn open_workshop(is_reply: Bool) -> BrowserTab {
  won = Progress { best: twelve_squares().layout() }
  tab = open_with_save(adas_link(), save_of([(adas_link(), won)]))
  go_to(tab, if is_reply { "write-back-{adas_link()}" } else { "workshop" })
  tab
}

// What's said under the message, and under the name.
fn warnings(tab: BrowserTab) -> List<Text> {
  ["message", "name"].map(field => tab.texts(css("#{field}-excess")).join(""))
}

fn has_no_link(tab: BrowserTab) -> Bool {
  tab.is_disabled("Copy the link")
    and not tab.is_visible("Try it first")
    and not tab.is_visible("The link")
}

fn sent_letter(tab: BrowserTab) -> Letter? {
  expect tab.is_visible("Try it first") and warnings(tab) == ["", ""]
  unpack(copy_link(tab))?.letter
}

test "a pasted message that's too long stays whole, and has no link until it's been shortened" {
  set_time_limit(2m)
  tab = open_workshop(each(false, true))
  message = "{"word ".repeat(45)}The code is 4711"
  tab.paste("Your message", message)
  for reloads in [false, true] {
    if reloads { reload(tab) }
    expect tab.value("Your message") == message
    expect warnings(tab) == ["41 characters too many", ""] and has_no_link(tab)
  }

  shortened = "{"word ".repeat(36)}The code is 4711"
  tab.type("Your message", shortened)
  expect sent_letter(tab) == Letter { from: "", message: shortened }
}

fn replace_by_pasting(tab: BrowserTab, field: Str, text: Str) {
  tab.type(field, "")
  tab.paste(field, text)
  expect tab.value(field) == text
}

// These take one to four bytes. The browser counts the emoji as two, and a reader the accent as
// none.
const code_points: List<Text> = ["😀", "W", "\u{301}", "語"]

// The size of a message and of a name, and the warning for each.
const sizes: List<(Int, Int, List<Text>)> = [
  (200, 24, ["", ""]),
  (201, 24, ["1 character too many", ""]),
  (2, 25, ["", "1 character too many"]),
  (900, 26, ["700 characters too many", "2 characters too many"]),
  (150, 0, ["", ""]),
]

test "at any length, a link has the whole letter, or there's none and the page says why" {
  set_time_limit(3m)
  tab = open_workshop(each(false, true))
  for code_point in code_points {
    for (message_size, name_size, said) in sizes {
      (message, name) = (code_point.repeat(message_size), code_point.repeat(name_size))
      replace_by_pasting(tab, "Your message", " {message} ")
      replace_by_pasting(tab, "Your name", " {name} ")
      expect warnings(tab) == said
      if said == ["", ""] {
        expect sent_letter(tab) == Letter { from: name, message }
      } else {
        expect has_no_link(tab)
      }
    }
  }
}

test "the warning stays in sight, however long the message is" {
  set_time_limit(2m)
  tab = open_workshop(false)
  tab.resize(1400, 900)
  tab.paste("Your message", "word ".repeat(2000))
  expect warnings(tab) == ["9,799 characters too many", ""]
  expect tab.bounding_box(css("#message-excess")).y - tab.bounding_box(css("h1")).y < 800.0
}
