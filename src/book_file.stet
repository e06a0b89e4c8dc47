// The book on the disk, which only one running game may use.
import file_details
import io
import ./book { Book }

// A book takes a few hundred bytes. This only keeps some other, huge file from being read whole.
const max_bytes = 1 << 20

// Another running game has the book.
pub data InUse {}

pub type BookFile {
  path: Path,
  // This is none while the folder can't be written.
  lock: io.Lock? = none,
  // What this game last read or wrote, or none if there was no book.
  known: List<u8>? = none,
  has_failed: Bool = false,
}

// Takes the book for this game, until the result is dropped or the game is killed.
pub fn BookFile.open(path: Path) -> BookFile {
  // What isn't a book is refused before a lock is made beside it.
  if contents(path) is some(found) { _ = Book.from_bytes(found) }

  // Two names for one book have to share a lock.
  real_path = file_details.resolve_link(path)
  lock: io.Lock? = take_lock(real_path) catch e {
    if e.reason is :busy { fail InUse {} }
    if e.reason is :missing | :not_folder { fail e }
    none  // The game can be played without saving, and each save tries for the lock again.
  }

  BookFile { path: real_path, lock, known: contents(real_path) }
}

// Returns none if the book isn't there yet.
pub fn BookFile.book(self) -> Book? { Book.from_bytes(try @known) }

pub fn BookFile.save(edit self, book: Book) {
  wanted = book.to_bytes()
  if not @has_failed and contents(@path) == wanted { return }

  // A write that fails may read back, and still be lost in a power cut.
  @has_failed = true
  if not @is_locked() { @lock_again() }
  io.save(@path, wanted)
  @known = wanted
  @has_failed = false
}

// A lock keeps nobody out once its file has been removed.
fn BookFile.is_locked(self) -> Bool {
  @lock is some(lock)
    and io.stat(lock_path(@path)) is some(named)
    and Disk.stat_file(lock.file) is :ok(held)
    and named.is_same_file(held)
}

// Another game may have saved while this one had no lock, and that play mustn't be overwritten.
fn BookFile.lock_again(edit self) {
  @lock = none
  lock = take_lock(@path)
  if contents(@path) is some(found) and found != @known { fail io.error(@path, :changed) }
  @lock = lock
}

// The book itself can't be locked, since each save puts a new file in its place.
fn lock_path(path: Path) -> Path { "{path}.lock" }

fn take_lock(path: Path) -> io.Lock { io.lock(lock_path(path), 0s) }

fn contents(path: Path) -> List<u8>? {
  file = file_details.open_regular_file(path) catch io.Error { reason: :missing, .. } {
    return none
  }

  file.read_all(max_bytes)
}
