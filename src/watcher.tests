fn changed_by(kind: unix.ChangeKind, name: Str, is_folder: Bool = false) -> Changed {
  Changed.by(unix.Change { id: 1, kind, name: name.bytes, is_folder })
}

test "a subfolder that moves may take domain files with it, unless it's hidden" {
  expect changed_by(:moved_away, "operators", is_folder: true) == :domains
  expect changed_by(:moved_away, ".cache", is_folder: true) == :other_files
}

test "when the watch may have missed a change, the domains count as changed" {
  expect changed_by(each(:events_lost, :watch_ended), "") == :domains
}
