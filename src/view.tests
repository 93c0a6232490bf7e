import file_details
import ./helpers { Driver, body_of, disk_with, down, end, home, page_down, page_up, up }

with Fs, Disk, FileInfo, FileControl = disk_with(["/top/docs/a.txt", "/top/notes"])

test "the screen shows the folder and what's in it" {
  file_details.make_symlink("/top/docs", "/top/link")
  file_details.make_symlink("/top/nowhere", "/top/lost")
  var driver = Driver.open("/top")
  expect driver.press("").text().starts_with(" /top\n")
  expect body_of(driver.press("")) == ["docs/", "link@/", "lost@", "notes"]
}

test "control characters in names are drawn as pictures" {
  Fs.write_file("/odd\x07/\x1b[2J\n", "")
  var driver = Driver.open("/odd\x07")
  expect driver.press("").text().starts_with(" /odd␇\n")
  expect body_of(driver.press("")) == ["␛[2J␊"]
}

test "a long folder scrolls with the cursor" {
  for number in 10..50 { Fs.write_file("/long/{number}", "") }
  var driver = Driver.open("/long", (80, 6))
  expect driver.cursor_after(down) == "11"
  expect driver.cursor_after(page_down) == "14" and body_of(driver.press("")) == ["13", "14", "15"]
  expect driver.cursor_after(end) == "49" and body_of(driver.press("")) == ["47", "48", "49"]
  expect driver.press("").text().contains("40/40")
  expect driver.cursor_after(page_up + up) == "45"
  expect driver.cursor_after(home) == "10"
}

test "a screen of any size can be drawn" {
  var driver = Driver.open("/top", (each(1..30), each(1..6)))
  _ = driver.press(page_down)
  expect driver.app.browser.column.cursor == 1
}
