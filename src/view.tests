import file_details
import ./helpers { Driver, disk_with }

with Fs, Disk, FileInfo, FileControl = disk_with(["/top/docs/a.txt", "/top/notes"])

test "the screen shows the folder and what's in it" {
  file_details.make_symlink("/top/docs", "/top/link")
  file_details.make_symlink("/top/nowhere", "/top/lost")
  var driver = Driver.open("/top")
  expect driver.press("").text().words().list() == ["/top", "docs/", "link@/", "lost@", "notes"]
}

test "control characters in names are drawn as pictures" {
  Fs.write_file("/odd\x07/\x1b[2J\n", "")
  var driver = Driver.open("/odd\x07")
  expect driver.press("").text().words().list() == ["/odd␇", "␛[2J␊"]
}
