fn new_reader() -> Reader { Reader { contact: Contact { name: "Astrid" } } }

test "a wish goes last unless it's to be first, and is never listed twice" {
  var reader = new_reader()
  expect reader.add_wish("a", false) and reader.add_wish("b", false) and reader.add_wish("a", false)
  expect reader.wishes == ["a", "b"]
  expect reader.add_wish("c", true) and reader.add_wish("b", true)
  expect reader.wishes == ["b", "c", "a"]
}

test "a full wish list takes no more, but can still be reordered" {
  var reader = new_reader()
  for i in 0..1000 { expect reader.add_wish("b{i}", false) }
  expect not reader.add_wish("one-more", true)
  expect reader.add_wish("b999", true) and reader.wishes.size == 1000
}

test "of a wish and a request to remove the book, the later one stands" {
  var reader = new_reader()
  _ = reader.add_wish("a", false)
  reader.set_marks("a", Marks { storage: :remove, is_read: true })
  expect reader.wishes.is_empty()
  _ = reader.add_wish("a", false)
  expect reader.marks_on("a") == Marks { is_read: true }
}
