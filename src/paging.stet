// The query and the reply that every list shares.
import crc
import error
import json { Json }
import server/http
import server/store

pub type PageSize = Int where 1 <= it <= 1_000

pub data PageQuery { cursor: Text = "", limit: PageSize = 100 }
pub PageQuery is http.Query

// `next` is the cursor of the following page, or null on the last.
pub data Page<Item> { items: List<Item>, next: Text? }
pub Page<Item: Json> is Json { writes_null = true }

// Returns the page that `cursor` asks for, in the list that's called `list`. An item's position is
// its key, as text that can go in a URL. `read_after` is given none for the first page.
//
// The store's own cursors won't do, since it takes one that it doesn't know for the first page's.
pub fn Page.of<Item: Owned>(
  list: Str,
  cursor: Str,
  position_of: fn(Item) -> Text,
  read_after: fn(Str?) -> store.Page<Item> fails error.Error,
) -> Page<Item> {
  page = read_after(position_in(list, cursor))
  if page.next is none { return Page { items: page.items, next: none } }
  next = cursor_at(list, position_of(page.items[page.items.size - 1]))
  Page { items: page.items, next }
}

// The checksum tells a list's cursor from another list's, and from one that's cut short or altered.
fn cursor_at(list: Str, position: Str) -> Text {
  checksum = crc.crc32(0, "{list} {position}")
  "{position}.{checksum.hex(8)}"
}

fn position_in(list: Str, cursor: Str) -> Str? {
  if cursor.is_empty() { return none }
  (position, _) = cursor.cut_last('.')
  if cursor != cursor_at(list, position) { fail bad_cursor() }
  position
}

pub fn bad_cursor() -> error.Error {
  error.bad_request("cursor isn't one that this list gave", code: "bad_cursor")
}
