import test_tabs { css, open_tab, role, wait }
import ./testing { balance, days_ago, morning, open_with, rows }

with test_tabs

test "deleting a delay leaves its effects unexplained, and Undo brings its links back" {
  tab = open_with(morning())
  expect tab.is_disabled("Undo")
  tab.click(role(:link, "08:05, train 3"))
  tab.click("Delete")
  expect balance(tab) == ["17", "6", "0", "11"]
  tab.click("Undo")
  expect balance(tab) == ["26", "6", "15", "5"]
  tab.click("Redo")
  tab.reload()
  expect balance(tab) == ["17", "6", "0", "11"]
}

test "a new change leaves nothing to redo" {
  tab = open_with(morning())
  tab.click(role(:link, "08:30, train 5"))
  tab.click("Accept 08:20 Train 4 at Mill")
  tab.press("ctrl+z")
  expect balance(tab) == ["26", "6", "15", "5"] and not tab.is_disabled("Redo")
  wait(1s)
  tab.click("Dismiss 08:20 Train 4 at Mill")
  expect tab.is_disabled("Redo")
}

test "what was done in the sample can't be undone into one's own daybook" {
  tab = open_tab("/")
  tab.click("Delete")
  tab.click("Open my daybook")
  expect tab.is_disabled("Undo")
}

test "two tabs see each other's work, and Undo can't erase the other's" {
  first = open_with(morning())
  second = open_tab("/?day={days_ago(1)}&delay=loose")
  first.click(role(:link, "08:00, train 1"))
  first.click("Delete")
  second.click("Accept 08:20 Train 4 at Mill")
  wait(2s)
  expect balance(first) == ["24", "4", "20", "0"] and balance(second) == balance(first)
  expect first.is_disabled("Undo")
}

test "a link to a delay that another tab has just removed is dropped, and no minute is lost" {
  tab = open_with(morning())
  tab.store_file("delays/meeting", none)
  wait(2s)
  expect rows(tab).size == 4 and balance(tab) == ["17", "6", "0", "11"]
}

test "N opens the form, but not while someone is typing" {
  tab = open_with(morning())
  tab.press_in(css(".halves [role=combobox]"), "n")
  expect tab.count(css("dialog")) == 0
  tab.press_in("Correct", "n")
  expect tab.texts(css("dialog h2")) == ["Log a delay"]
}

test "a double click on Delete deletes one delay" {
  tab = open_with(morning())
  tab.double_click("Delete")
  expect rows(tab).size == 4
}

test "a tab stays in its daybook when another tab opens the other" {
  first = open_tab("/")
  second = open_tab("/")
  second.click("Open my daybook")
  wait(2s)
  expect balance(first)[0] == "78" and balance(second)[0] == "0"
}

test "a saved delay that's damaged is reported" {
  tab = open_with(morning())
  tab.store_file("delays/loose", `{"id":"loose"}`.bytes)
  tab.reload()
  expect tab.is_visible("1 saved delay couldn't be read, and every figure leaves that out.")
  expect balance(tab)[0] == "21"
}
