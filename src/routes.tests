import ./golang { Go }
import ./samples

fn parts(wanted: [Route]) -> List<Route> {
  found =
    Go.describe(samples.sources(`type T struct { A int; B struct { C, D int }; Next *T }`, ""))
  divide(found, found.from_types["T"], wanted)
}

test "only the groups that hold a wanted field are divided" {
  expect parts([]) == [[0], [1], [2]]
  expect parts([[1, 1]]) == [[0], [1, 0], [1, 1], [2]]
  expect parts([[1, 1], [1]]) == [[0], [1], [2]]
  expect parts([[2, 1, 0]]) == [[0], [1], [2, 0], [2, 1, 0], [2, 1, 1], [2, 2]]
}
