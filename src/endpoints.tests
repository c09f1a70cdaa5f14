// The errors for these IDs, written one to a line from line 1.
fn errors_for(ids: [Int]) -> List<Text> {
  endpoints = List.filled_by(ids.size, at => Endpoint { line: at + 1, id: ids[at] })
  check("a", endpoints).map(problem => problem.text())
}

test errors_for {
  []           => []
  [8191, 1, 2] => []
  [0]          => ["a:1: endpoint ID 0 is outside 1 to 8191"]
  [1, 8192]    => ["a:2: endpoint ID 8192 is outside 1 to 8191"]
  [-1]         => ["a:1: endpoint ID -1 is outside 1 to 8191"]
  [7, 8, 7]    => ["a:3: endpoint ID 7 is already used in this association, on line 1"]
}

test "an association may use all 8191 IDs, but has room for no more" {
  all_ids = List.filled_by(8191, at => at + 1)
  expect errors_for(all_ids).is_empty()
  expect errors_for(all_ids + [each(0, 1, 8191, 8192)]).size == 1
}
