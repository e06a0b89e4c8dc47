// The book on the disk, which only one running game may use.
import file_changes
import file_details
import io
import unix
import ./book { Book }

// A book takes a few hundred bytes. This only keeps some other, huge file from being read whole.
const max_bytes = 1 << 20

// Another running game has the book.
pub data InUse {}

// Something else has changed what the book holds.
pub data Changed {}

Changed is Shown {
  fn text(self) -> LogLine { "it was changed while the game was running" }
}

// What counts as this game's own book.
type OwnBook {
  // What this game last read or wrote, or none if there was no book.
  known: List<u8>?,
  // What a write has begun to put in its place, until it's seen whether that got there.
  on_its_way: List<u8>? = none,
}

// Catches up with what the file was found to hold, and fails if this game didn't leave that there.
// A write that failed or was cut short may have got there all the same, and the first look after it
// settles that for good.
fn OwnBook.reconcile(edit self, found: [u8]?) {
  written = @on_its_way.take()
  if found is none or found == @known { return }
  if found != written { fail Changed {} }
  @known = written
}

pub type BookFile {
  path: Path,
  // This is none if the last try for it failed. The folder or the lock's own file may not be
  // writable, the disk may be failing, or another game may have taken a lock that this one didn't
  // get or whose file was removed. Each write then tries again.
  lock: io.Lock?,
  own: OwnBook,
  // Whether the last write was begun and never finished. What it wrote may read back, and still be
  // lost in a power cut.
  has_unfinished_write: Bool = false,
}

// Takes the book for this game, until the result is dropped or the game is killed.
pub fn BookFile.open(path: Path) -> BookFile {
  // What isn't a book is refused before a lock is made beside it.
  if contents(path) is some(found) { _ = Book.from_bytes(found) }

  // Two names for one book have to share a lock.
  real_path = file_details.resolve_link(path)
  lock: io.Lock? = take_lock(real_path) catch e {
    if e.reason is :busy { fail InUse {} }
    if e.reason is :missing | :not_folder { fail e }
    none  // The game can be played without saving, and each save tries for the lock again.
  }

  BookFile { path, lock, own: OwnBook { known: contents(real_path) } }
}

// Returns none if the book isn't there yet.
pub fn BookFile.book(self) -> Book? { Book.from_bytes(try @own.known) }

// Leaves the file alone, and fails, if it holds anything but what this game left there.
pub fn BookFile.save(edit self, book: Book) {
  wanted = book.to_bytes()
  found = @read()
  @own.reconcile(found)
  if found == wanted and not @has_unfinished_write { return }

  @has_unfinished_write = true
  real_path = file_details.resolve_link(@path)
  @ensure_locked(real_path)
  if is_sure_to_be_denied(real_path) { fail io.error(real_path, :denied) }
  @write(real_path, wanted)
  @has_unfinished_write = false
}

// What the file holds now. If it has become something that can't be a book, that's a change.
fn BookFile.read(self) -> List<u8>? {
  contents(@path) catch io.Error { reason: :too_large | :is_folder | :not_file, .. } {
    fail Changed {}
  }
}

fn BookFile.write(edit self, real_path: Path, wanted: [u8]) {
  // This looks at the file again once the new one is synced, which can take a while.
  io.update(real_path, max_bytes, f: found => {
    @own.reconcile(found)
    @own.on_its_way = wanted
    wanted
  }) catch e {
    // Find out now whether the write got there. If that waited for the next save, the same bytes
    // could have come from something else by then, and would pass for this game's own.
    @own.reconcile(@read())
    fail e
  }

  @own = OwnBook { known: wanted }
}

fn BookFile.ensure_locked(edit self, real_path: Path) {
  if @is_locked(real_path) { return }
  @lock = none  // Let go of the old one first, whether or not a new one can be had.
  @lock = take_lock(real_path)
}

// A lock keeps nobody out once its file has been removed.
fn BookFile.is_locked(self, real_path: Path) -> Bool {
  @lock is some(lock)
    and io.stat(lock_path(real_path)) is some(named)
    and Disk.stat_file(lock.file) is :ok(held)
    and named.is_same_file(held)
}

// The runtime prints a line of its own, which would show on quitting, if a save finds that the
// folder can't be written or the book's group can't be kept. Any other trouble is left for the save
// to find.
fn is_sure_to_be_denied(path: Path) -> Bool {
  folder = path.parent() else "."
  if FileInfo.check_access(folder, :write) is :failed(:denied) { return true }
  {
    book = file_details.open_regular_file(path)
    file_details.metadata_of(book).group != Process.group()
      and not file_details.copy_permissions(book, file_changes.create_unnamed(folder))
  } catch _ {
    false
  }
}

// The book itself can't be locked, since each save puts a new file in its place.
fn lock_path(path: Path) -> Path { "{path}.lock" }

fn take_lock(path: Path) -> io.Lock { io.lock(lock_path(path), 0s) }

fn contents(path: Path) -> List<u8>? {
  file = file_details.open_regular_file(path) catch io.Error { reason: :missing, .. } {
    return none
  }

  file.read_all(max_bytes)
}
