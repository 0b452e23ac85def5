import server/store
import ./helpers { Home, at, hour }

test "the list has everyone who is low and nobody else, the soonest first, over several pages" {
  var readers: Readers = store.Table(), low = List<(Int, Text)>()
  for i in 0..400 {
    var home = Home()
    hours_left = i * 7 % 9 + 1
    _ = home.check_in(0, [at("a", (10 - hours_left) * hour)])
    readers.put("r{i}", home.reader)

    // Three days are six hours of a new reader's listening.
    if hours_left <= 6 { low.push((hours_left, "r{i}")) }
  }

  var listed = List<Text>(), from: Text? = ""
  home = Home()
  while from is some(cursor) {
    page = running_low(readers, home.catalog, RunningLowQuery { days: 3, from: cursor }, home.now)
    listed.extend(page.readers.map(line => line.id))
    from = page.next
  }

  expect listed == low.sorted().map(((_, id)) => id)
}
