// Reading and listing a project's rows.
import error
import json { Json }
import server/http
import server/private_rows { Private, Reader }
import server/store

// Looks inside a row that was found under the reader's own project.
pub fn open<T>(reader: Reader, stored: Private<T>) -> read T {
  stored.read(reader) else panic("a row is stored under another project's key")
}

// Like `open`, for the result of a lookup. It fails with 404 if there was no row.
pub fn found<T: Copy + Owned>(reader: Reader, take stored: Private<T>?) -> T {
  copy open(reader, error.found(stored))
}

pub type PageSize = Int where 1 <= it <= 200

// Which page of a list to send. `from` is the previous page's `next`.
pub data Paging is http.Query { from: Text = "", limit: PageSize = 50 }

pub data Listing<T> { items: List<T>, next: Text? }
pub Listing<T: Json> is Json { writes_null = true }

pub fn listing<T: Owned>(take page: store.Page<T>) -> Listing<T> {
  Listing { items: page.items, next: page.next }
}
