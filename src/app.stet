// The state of the interface, and what the player can do to it.
part app/pages

import random
import ./book { BadBook, Book, Page }
import ./catalog { projects }
import ./game { Game, Hint }
import ./instruction { Instruction }
import ./marks { Stars }
import ./older_book
import ./project { Project }
import ./told { Told }
import ./words { Remark }

// A sheet of paper that's held up over the table.
pub type Sheet = pattern | help

pub type App {
  // Each project keeps its own attempt, so the player can leave one and come back.
  pub readonly games: List<Game>,
  pub readonly current: Size = 0,
  // The most stars from one win of each project. Having any, even 0, is what gives it its tick.
  pub readonly best: List<Stars?>,
  pub readonly is_at_table: Bool = false,
  // The selected instruction. While it's carried, it moves with the cursor.
  pub readonly cursor: Size = 0,
  pub readonly is_carrying: Bool = false,
  pub readonly told: Told = Told.nothing(),
  pub sheet: Sheet? = none,
  pub is_asking_to_deal: Bool = false,
  // Whether the terminal is too small, or was until a moment ago.
  pub was_just_hidden: Bool = false,
  // Whether the last write of the book failed.
  pub is_unsaved: Bool = false,
  // The projects whose pattern has been shown.
  begun: Set<Size> = Set(),
  // For the next shuffle.
  seed: u64,
}
  claim @current < @games.size and @best.size == @games.size
  claim @games.size == projects.size and every at, game in @games { game.project == projects[at] }
  // A project that's won has its tick, and at least the stars of that win.
  claim every at, game in @games {
    if game.has_passed() { @best[at] is some(best) and best >= game.flaws().stars() }
  }
  // Its best changes in no other way than by going up to the stars of a win.
  claim every method {
    @best.size == (old @best).size and every at, best in @best {
      best == (old @best)[at]
        or @games[at].has_passed()
          and best is some(stars)
          and stars == @games[at].flaws().stars()
          and stars > ((old @best)[at] else -1)
    }
  }
  // A notice never passes for a win, and never hides the verdict on one.
  claim if @told.notice is some(notice) {
    notice.tone is not :good and not @games[@current].has_passed()
  }
  // A hint that can be brought back still leads to a win.
  claim if @told.hint is some(hint) {
    @games[@current].can_win_by(hint) and not @games[@current].has_passed()
  }

pub fn App.new(seed: u64) -> App {
  claim every best in result.best { best is none }

  var rng = random.new(seed)
  games = projects.map(project => Game.deal(project, edit rng))
  App { games, best: projects.map(_ => none), seed: rng.next() }
}

pub fn App.game(self) -> read Game { @games[@current] }

pub fn App.selected(self) -> read Instruction { @game().order[@cursor] }

pub fn App.total_stars(self) -> Int { @best.sum(best => best else 0) }

pub fn App.remark(self) -> Remark {
  claim (result.tone is :good) == @game().has_passed()
  claim if @game().has_passed() { result.text == words.praise_with(@game().flaws()) }

  @told.notice else words.progress(@game())
}

pub fn App.choose(edit self, project: Size) {
  require project < @games.size

  @told.hear(:moved_on)
  @current = project
}

pub fn App.sit_down(edit self) {
  @is_at_table = true
  if not @begun.has(@current) { @sheet = :pattern }
  @begun.add(@current)
  @settle()
}

pub fn App.get_up(edit self) {
  @is_at_table = false
  @told.hear(:moved_on)
}

pub fn App.has_next_project(self) -> Bool { @game().is_won() and @current + 1 < @games.size }

pub fn App.next_project(edit self) {
  @choose(@current + 1)
  @sit_down()
}

pub fn App.deal_afresh(edit self) {
  claim @best == old @best and @games.without(@current) == (old @games).without(@current)

  @told.hear(:moved_on)
  var rng = random.new(@seed)
  @games[@current] = @games[@current].dealt_afresh(edit rng)
  @seed = rng.next()
  @settle()
}

// Puts down what's carried, and selects the instruction that's next.
fn App.settle(edit self) {
  @is_carrying = false
  @cursor = min(@game().done(), @game().order.size - 1)
}

pub fn App.toggle_carrying(edit self) { @is_carrying = not @is_carrying }

pub fn App.select(edit self, row: Size) {
  require row < @game().order.size

  if row == @cursor { return }
  if @is_carrying { @move_selected(row) }
  @cursor = row
  @told.hear(:selected_another)
}

// A move to where it is, or past one that's just like it, may leave the game as it was.
fn App.move_selected(edit self, row: Size) {
  var moved = copy @game()
  moved.move(@cursor, row)
  if moved == @game() { return }
  @told.hear(:moved_on)
  @games[@current] = moved
}

pub fn App.step(edit self) {
  // A step that's refused doesn't use up a hint, and one that's done does.
  claim @told.hint
    == if @game().stages.size == (old self).game().stages.size { old @told.hint } else { none }

  if @game().is_finished() { return }
  if @games[@current].step() is some(snag) {
    @told.hear(:step_refused(words.stuck(snag)))
  } else {
    @told.hear(:moved_on)
    if @games[@current].is_won() {
      @best[@current] = max(@best[@current] else 0, @games[@current].flaws().stars())
    }
  }

  @settle()
}

// Steps on until the end, or until something goes wrong.
pub fn App.run(edit self) {
  while not @game().is_finished() {
    @step()
    if @remark().tone is :bad { return }
  }
}

// Follows the selected instruction next. If it's done already, this unpicks it instead.
pub fn App.do_selected(edit self) {
  done = @game().done()
  if @cursor < done { return @rewind(@cursor) }
  @move_selected(done)
  @step()
}

// Takes back the last step that was done, whatever it was.
pub fn App.step_back(edit self) {
  if @game().done() > 0 { @rewind(@game().done() - 1) }
}

// Unpicks just the selected instruction, which is then next, and so still selected.
pub fn App.unpick_one_seam(edit self) {
  claim @best == old @best and @games.without(@current) == (old @games).without(@current)
  claim if not (old self).game().is_sewn(old @cursor) {
    identical(self, old self)
  } else if @told.is_unpick_refused {
    identical(self, App { ..old self, told: @told })
      and @told.notice == old @told.notice
      and @told.hint == old @told.hint
  } else {
    @game().is_unpicked((old self).game(), old @cursor)
      and @selected() == (old self).selected()
      and @cursor == @game().done()
      and not @is_carrying
      and @told.hint is none
  }

  if not @game().is_sewn(@cursor) { return }
  unpicked = words.unpicked(@selected())
  if @games[@current].unpick_only(@cursor) {
    @told.hear(:unpicked_one_seam(unpicked))
    @settle()
  } else {
    @told.hear(:unpick_refused)
  }
}

pub fn App.rewind(edit self, count: Size) {
  @told.hear(:moved_on)
  @games[@current].rewind(count)
  @settle()
}

// A hint only selects an instruction. It leaves the order and the work to the player.
pub fn App.hint(edit self) {
  claim @games.size == (old @games).size and every at, game in @games {
    game.order == (old @games)[at].order and game.stages == (old @games)[at].stages
  }

  // It counts one just when it gives a hint, and has none to bring back.
  claim every at, game in @games {
    is_new = at == @current and not game.has_passed() and old @told.hint is none
    game.hints == (old @games)[at].hints + Int(is_new)
      and game.unpicked == (old @games)[at].unpicked
  }

  claim if old @told.hint is not none { @told.hint == old @told.hint }

  // It selects the first step that the hint doesn't keep, or else the instruction that it picks.
  claim @game().has_passed()
    or @told.hint is some(hint)
      and @cursor == if hint.kept < @game().stages.size { hint.kept } else { hint.next }

  // One that's been given isn't searched for again, or holding h down would keep the book waiting.
  hint = (@told.hint else @ask_master()) else return
  @told.hear(:hinted(hint, words.advice(@game(), hint)))
  @cursor = if hint.kept == @game().done() { hint.next } else { hint.kept }
  @is_carrying = false
}

// Counts a hint and finds it, unless the game is won.
fn App.ask_master(edit self) -> Hint? {
  if @game().is_won() { return none }
  @games[@current].count_hint()
  @game().hint()
}
