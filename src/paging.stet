// The query and the reply that every list shares.
import json { Json }
import server/http
import server/store

pub type PageSize = Int where 1 <= it <= 1_000

pub data PageQuery { cursor: Text = "", limit: PageSize = 100 }
pub PageQuery is http.Query

// `next` is the cursor of the following page, or null on the last.
pub data Page<Item> { items: List<Item>, next: Text? }
pub Page<Item: Json> is Json { writes_null = true }

pub fn Page.of<Item: Owned>(take page: store.Page<Item>) -> Page<Item> {
  Page { items: page.items, next: page.next }
}
