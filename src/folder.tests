import file_details
import system { Disks, FakeDisk }

with Fs, Disk, FileInfo, FileControl, Disks = FakeDisk.new()

fn names_in(times: [(Text, FileTime)]) -> List<Text> {
  times.map(((name, _)) => copy name).sorted()
}

test "a link with a domain file's name has its time taken, and no other link does" {
  Fs.write_file("net/a.domain", "")
  for name in ["b.domain", "c.DOMAIN", "more"] {
    file_details.make_symlink("a.domain", "net/{name}")
  }

  snapshot = read("net")
  expect names_in(snapshot.file_times) == ["a.domain", "b.domain"]
  expect snapshot.files.count(file => file.contents == :unreadable(:link)) == 3
}

test "a subfolder that can't be listed is one error, and still has its time taken" {
  Fs.write_file("net/private/a.domain", "")
  file_details.chmod("net/private", 0)
  snapshot = read("net")
  expect snapshot.files == [File { name: "private", contents: :unreadable(:denied) }]
  expect names_in(snapshot.folder_times) == [".", "private"]
}
