// What the routes that list rows have in common.
import json { Json }
import server/http
import server/store

pub type PageSize = Int where 1 <= it <= 200
pub data Paging is http.Query { cursor: Text = "", limit: PageSize = 50 }

// `next` is the cursor for the following page, and is null on the last.
pub data Page<T> { items: List<T>, next: Text? }
pub Page<T: Json> is Json { writes_null = true }

pub fn Page.new<T: Owned>(take page: store.Page<T>) -> Page<T> {
  Page { items: page.items, next: page.next }
}
