import ./app { App }

test "a book reads back as it was written" (book: Book) {
  expect Book.from_bytes(book.to_bytes()) == book
}

test "a book that's cut short, added to or changed in any byte is damaged" {
  good = App.new(1).book().to_bytes()
  expect Book.from_bytes("hello") fails BadBook.damaged
  expect Book.from_bytes(good + [0]) fails BadBook.damaged
  for at in 0..good.size {
    expect Book.from_bytes(good[..at]) fails BadBook.damaged
    var changed = copy good
    changed[at] ^= 1
    expect Book.from_bytes(changed) fails BadBook.damaged
  }
}
