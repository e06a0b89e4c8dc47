import codec
import /src/catalog { apron, sachet, satchel, tote }
import /test/steps { as_far_as, index_of, named, put_last, working_titles }

// These steps, as a book writes them.
fn written(project: Project, titles: [Text]) -> List<Size> {
  project.positions_of(named(project, titles))
}

// A book whose sachet has been won by its working order, and whose apron is selected.
fn good_book() -> Book {
  var book = App.new(1).book()
  book.pages[index_of(sachet)] = Page {
    order: written(sachet, working_titles(sachet)),
    done: 5,
    hints: 1,
    unpicked: 0,
    best: 2,
    is_begun: true,
  }

  book.selected = index_of(apron)
  book
}

test "a book is resumed at the list, with its work followed again" {
  app = App.resume(good_book(), 2)
  expect app.book() == good_book() and not app.is_at_table and app.current == index_of(apron)
  expect app.games[index_of(sachet)].is_won() and app.total_stars() == 2
}

test "an order that loses, doubles or invents an instruction isn't allowed" {
  var book = good_book()
  book.pages[index_of(sachet)].done = 0
  book.pages[index_of(sachet)].order =
    each([], [0, 1, 2, 3], [0, 1, 2, 3, 3], [0, 1, 2, 3, 5], [0, 1, 2, 3, 4, 4], [0, 1, 2, 3, 4, 5])
  expect App.resume(book, 2) fails BadBook.not_allowed("Lavender sachet")
}

test "steps that can't be followed aren't allowed" {
  var book = good_book()
  book.pages[index_of(sachet)].done = 6
  expect App.resume(book, 2) fails BadBook.not_allowed("Lavender sachet")

  // This one is sewn shut before it's turned.
  book.pages[index_of(sachet)].order = written(sachet, put_last(sachet, "Turn the sachet"))
  book.pages[index_of(sachet)].done = 5
  expect App.resume(book, 2) fails BadBook.not_allowed("Lavender sachet")
  book.pages[index_of(sachet)].done = 4
  expect App.resume(book, 2).games[index_of(sachet)].done() == 4
}

test "a book that doesn't add up is damaged" {
  good = good_book()
  expect App.resume(Book { ..good, selected: projects.size }, 2) fails BadBook.damaged
  expect App.resume(
    Book { ..good, pages: good.pages[..projects.size - 1] },
    2,
  ) fails BadBook.damaged
  expect App.resume(Book { ..good, pages: good.pages + good.pages }, 2) fails BadBook.damaged

  // The sachet is won with two stars as it stands.
  var book = copy good
  book.pages[index_of(sachet)].best = each(none, 1)
  expect App.resume(book, 2) fails BadBook.damaged
}

// The first version to keep a book wrote this, after five hinted steps in each project.
const first_book = "jDP2kYIvPn5ZpwY4FLtjdnzAg4Km3KgCRQABAgMEBQAFAOBIAAECAwQHBgUFAAUA4EcAAQIDAgMGBQAFAOBLAAECAwQKCAYHCQUFAAUA4EsAAQIDBAoFBggHCQUABQDgTQABAgMECAcMBgsJBQoFAAUA4FAAAQIDBAUHCg0ODwkMCwgGBQAFAAY="

test "a book from the first version still opens" {
  app = App.resume(Book.from_bytes(codec.from_base64(first_book) else panic("it's base64")), 2)
  expect app.current == index_of(satchel) and app.total_stars() == 2
  for game in app.games {
    expect game.hints == 5 and game.order[..game.done()] == game.project.working_order[..5]
  }
}

// While the free arm could go into a bag beside the named one, this satchel's pocket went on as its
// step 13. Now the lining is sewn shut by then.
test "an older book opens, though the free arm now leaves one of its steps stuck" {
  var book = good_book()
  order = written(satchel, [
    "Fold the lining",
    "Turn the lining",
    "Lay the flap on the back",
    "Fold the outer",
    "Put outer inside lining",
    "Turn the flap",
    "Sew lining, leaving a gap",
    "Turn the outer",
    "Sew round the mouth",
    "Sew the outer's sides",
    "Close the gap",
    "Sew the flap's curve",
    "Sew a pocket on the lining",
    "Stitch strap on the back",
    "Lay lining on the flap",
    "Put lining inside outer",
  ])
  book.pages[index_of(satchel)] = Page {
    order,
    done: 13,
    hints: 2,
    unpicked: 3,
    best: 1,
    is_begun: true,
  }

  app = App.resume(book, 2)
  book.pages[index_of(satchel)].done = 12
  expect app.book() == book

  book.pages[index_of(satchel)].done = 17
  expect App.resume(book, 2) fails BadBook.not_allowed("Satchel with a flap")
}

test "steps that are stuck after the free arm went into a bag by itself still aren't allowed" {
  var book = good_book()
  closed_early = as_far_as(tote, "Sew mouth, leaving a gap")
    + ["Close the gap", "Turn the lining", "Put lining inside outer"]
  book.pages[index_of(tote)].order = written(tote, closed_early)
  book.pages[index_of(tote)].done = 12
  expect App.resume(book, 2) fails BadBook.not_allowed("Reversible tote")
}
