// The apprentice's book, which is all that's kept from one run of the game to the next.
import bytes { Bytes }
import crc
import ./marks { Stars }

// A project's page. `order` gives each instruction by its position in the project's working order,
// so a change to a working order would change what old books say.
pub data Page {
  order: List<Size>,
  done: Size,
  hints: Size,
  unpicked: Size,
  best: Stars?,
  is_begun: Bool,
}

// The pages are in the catalog's order.
pub data Book { pages: List<Page>, selected: Size }

pub Book is Bytes { is_saved = true }

// Why a book can't be used.
pub type BadBook = damaged | not_allowed(project: Text)

const checksum_size = 4

// The checksum catches damage that would still read as a book, such as a changed count.
pub fn Book.to_bytes(self) -> List<u8> {
  body = bytes.encode(self)
  concat([crc.crc32(0, body).le_bytes(), body])
}

pub fn Book.from_bytes(saved: [u8]) -> Book {
  checksum = saved.le32(0) else fail BadBook.damaged
  body = saved[checksum_size..]
  if checksum != crc.crc32(0, body) { fail BadBook.damaged }
  bytes.try_decode<Book>(body) else fail BadBook.damaged
}

pub proof fn reads_back(book: Book) { claim Book.from_bytes(book.to_bytes()) == book }
