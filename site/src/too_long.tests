// What the workshop does with a message or a name that's over its limit.
import test_tabs { BrowserTab, css }
import ./letter { Letter }
import ./link { unpack }
import ./pictures { twelve_squares }
import ./playing { adas_link, copy_link, go_to, open_with_save, reload }
import ./progress { Progress }

with test_tabs

fn open_workshop(is_reply: Bool) -> BrowserTab {
  tab = open_with_save(adas_link(), Progress { best: twelve_squares().layout() })
  go_to(tab, if is_reply { "write-back-{adas_link()}" } else { "workshop" })
  tab
}

// What's said under the message, and under the name.
fn warnings(tab: BrowserTab) -> List<Text> {
  ["message", "name"].map(field => tab.texts(css("#{field}-excess")).join(""))
}

fn has_no_link(tab: BrowserTab) -> Bool {
  tab.is_disabled("Copy the link")
    and not tab.is_visible("Try it first")
    and not tab.is_visible("The link")
}

fn sent_letter(tab: BrowserTab) -> Letter? {
  expect tab.is_visible("Try it first") and warnings(tab) == ["", ""]
  unpack(copy_link(tab))?.letter
}

test "a pasted message that's too long stays whole, and has no link until it's been shortened" {
  set_time_limit(2m)
  tab = open_workshop(each(false, true))
  message = "{"word ".repeat(45)}The code is 4711"
  tab.paste("Your message", message)
  for reloads in [false, true] {
    if reloads { reload(tab) }
    expect tab.value("Your message") == message
    expect warnings(tab) == ["41 characters too many", ""] and has_no_link(tab)
  }

  shortened = "{"word ".repeat(36)}The code is 4711"
  tab.type("Your message", shortened)
  expect sent_letter(tab) == Letter { from: "", message: shortened }
}
