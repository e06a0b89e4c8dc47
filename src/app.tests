import codec

// A book whose sachet has been won by its working order, and whose apron is selected.
fn good_book() -> Book {
  var book = App.new(1).book()
  book.pages[0] = Page {
    order: [0, 1, 2, 3, 4],
    done: 5,
    hints: 1,
    unpicked: 0,
    best: 2,
    is_begun: true,
  }

  book.selected = 1
  book
}

test "a book is resumed at the list, with its work followed again" {
  app = App.resume(good_book(), 2)
  expect app.book() == good_book() and not app.is_at_table and app.current == 1
  expect app.games[0].is_won() and app.total_stars() == 2
}

test "an order that loses, doubles or invents an instruction isn't allowed" {
  var book = good_book()
  book.pages[0].done = 0
  book.pages[0].order =
    each([], [0, 1, 2, 3], [0, 1, 2, 3, 3], [0, 1, 2, 3, 5], [0, 1, 2, 3, 4, 4], [0, 1, 2, 3, 4, 5])
  expect App.resume(book, 2) fails BadBook.not_allowed("Lavender sachet")
}

test "steps that can't be followed aren't allowed" {
  var book = good_book()
  book.pages[0].done = 6
  expect App.resume(book, 2) fails BadBook.not_allowed("Lavender sachet")

  // This one is sewn shut before it's turned.
  book.pages[0].order = [0, 1, 2, 4, 3]
  book.pages[0].done = 5
  expect App.resume(book, 2) fails BadBook.not_allowed("Lavender sachet")
  book.pages[0].done = 4
  expect App.resume(book, 2).games[0].done() == 4
}

test "a book that doesn't add up is damaged" {
  good = good_book()
  expect App.resume(Book { ..good, selected: 7 }, 2) fails BadBook.damaged
  expect App.resume(Book { ..good, pages: good.pages[..6] }, 2) fails BadBook.damaged
  expect App.resume(Book { ..good, pages: good.pages + good.pages }, 2) fails BadBook.damaged

  // The sachet is won with two stars as it stands.
  var book = copy good
  book.pages[0].best = each(none, 1)
  expect App.resume(book, 2) fails BadBook.damaged
}

// The first version to keep a book wrote this, after five hinted steps in each project.
const first_book = "jDP2kYIvPn5ZpwY4FLtjdnzAg4Km3KgCRQABAgMEBQAFAOBIAAECAwQHBgUFAAUA4EcAAQIDAgMGBQAFAOBLAAECAwQKCAYHCQUFAAUA4EsAAQIDBAoFBggHCQUABQDgTQABAgMECAcMBgsJBQoFAAUA4FAAAQIDBAUHCg0ODwkMCwgGBQAFAAY="

test "a book from the first version still opens" {
  app = App.resume(Book.from_bytes(codec.from_base64(first_book) else panic("it's base64")), 2)
  expect app.current == 6 and app.total_stars() == 2
  for game in app.games {
    expect game.hints == 5 and game.order[..game.done()] == game.project.working_order[..5]
  }
}

// While the free arm could go into a bag beside the named one, this satchel's pocket went on as its
// step 13. Now the lining is sewn shut by then.
test "an older book opens, though the free arm now leaves one of its steps stuck" {
  var book = good_book()
  order: List<Size> = [9, 13, 5, 6, 11, 4, 10, 8, 12, 7, 14, 3, 0, 1, 2, 15]
  book.pages[6] = Page { order, done: 13, hints: 2, unpicked: 3, best: 1, is_begun: true }
  app = App.resume(book, 2)
  book.pages[6].done = 12
  expect app.book() == book

  book.pages[6].done = 17
  expect App.resume(book, 2) fails BadBook.not_allowed("Satchel with a flap")
}

test "steps that are stuck after the free arm went into a bag by itself still aren't allowed" {
  var book = good_book()

  // The tote's gap is closed before it's turned.
  book.pages[5].order = [0, 1, 2, 3, 4, 5, 6, 7, 8, 9, 12, 10, 11]
  book.pages[5].done = 12
  expect App.resume(book, 2) fails BadBook.not_allowed("Reversible tote")
}
