// Writing the games down as the pages of a book, and taking them up again from one.
part of app

pub fn App.book(self) -> Book {
  claim @is_kept_in(result)

  Book { pages: List.filled_by(@games.size, at => @page(at)), selected: @current }
}

fn App.page(self, at: Size) -> Page {
  game = @games[at]
  Page {
    order: game.project.positions_of(game.order),
    done: game.done(),
    hints: game.hints,
    unpicked: game.unpicked,
    best: @best[at],
    is_begun: @begun.has(at),
  }
}

// Starts at the list, with every project as the book has it.
pub fn App.resume(book: Book, seed: u64) -> App {
  // A book that the game wrote is never refused, and every project comes back exactly as it was.
  claim every left: App {
    if left.is_kept_in(book) {
      succeeds
        and result.games == left.games
        and result.best == left.best
        and result.current == left.current
        and every at in 0..projects.size { result.begun.has(at) == left.begun.has(at) }
    }
  }

  if book.pages.size != projects.size or book.selected >= projects.size { fail BadBook.damaged }
  var games = List<Game>(), begun = Set<Size>()
  for at, page in book.pages {
    invariant games.size == at and every done, game in games {
      game.project == projects[done]
        and if game.has_passed() {
          book.pages[done].best is some(best) and best >= game.flaws().stars()
        }
    }

    invariant every left: App {
      if left.is_kept_in(book) { games == left.games[..at] }
    }

    invariant every other: Size {
      begun.has(other) == (other < at and book.pages[other].is_begun)
    }

    game = resume_game(projects[at], page) else fail BadBook.not_allowed(projects[at].title)
    if game.is_won() and not (page.best is some(best) and best >= game.flaws().stars()) {
      fail BadBook.damaged
    }

    games.push(game)
    if page.is_begun { begun.add(at) }
  }

  App { games, current: book.selected, best: book.pages.map(page => page.best), begun, seed }
}

fn resume_game(project: Project, page: Page) -> Game? {
  claim if result is some(game) { game.project == project }
  claim every left: Game {
    if left.project == project and is_page_of(page, left) { result == left }
  }

  order = try project.order_at(page.order)
  Game.resume(project, order, page.done, page.hints, page.unpicked)
    else older_book.resume_until_stuck(project, order, page)
}

spec fn App.is_kept_in(self, book: Book) -> Bool {
  book.selected == @current and book.pages.size == @games.size and every at, page in book.pages {
    is_page_of(page, @games[at]) and page.best == @best[at] and page.is_begun == @begun.has(at)
  }
}

spec fn is_page_of(page: Page, game: Game) -> Bool {
  game.project.is_named_by(game.order, page.order)
    and page.done == game.stages.size
    and page.hints == game.hints
    and page.unpicked == game.unpicked
}
