// Writes the book beside the game, so that no key waits for the disk.
import tasks
import ./book { Book }
import ./book_file { BookFile }

// The game leaves its book here, and the writer takes only the latest.
pub shared port Tray = Latest { put, last_put, take_change, report, is_unsaved }

default Tray = Latest {}

const book_changed = tasks.Notify.new()

// Wakes the screen when a write has failed, or works again.
pub const status_changed = tasks.Notify.new()

type Latest { book: Book? = none, is_new: Bool = false, has_failed: Bool = false }

fn Latest.put(edit self, take book: Book) {
  if @book == book { return }
  @book = book
  @is_new = true
  book_changed.wake_all()
}

fn Latest.last_put(self) -> Book? { @book }

fn Latest.take_change(edit self) -> Book? {
  if replace(edit @is_new, false) { @book } else { none }
}

fn Latest.report(edit self, has_failed: Bool) {
  if replace(edit @has_failed, has_failed) != has_failed { status_changed.wake_all() }
}

fn Latest.is_unsaved(self) -> Bool { @has_failed }

// Runs until it's canceled. That may cut a write short, so follow it with `write_last`.
pub fn write_changes(edit file: BookFile) {
  while book_changed.wait_for_item(() => Tray.take_change()) is :ok(book) {
    file.save(book) catch _ {
      Tray.report(has_failed: true)
      continue
    }

    Tray.report(has_failed: false)
  }
}

// There's nothing to write if the game never got as far as the screen.
pub fn write_last(edit file: BookFile) {
  if Tray.last_put() is some(book) { file.save(book) }
}
