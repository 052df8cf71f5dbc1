// How every list is asked for and sent.
import json { Json }
import server/http
import server/store { InMemory, Order, SavedKey }

pub type PageSize = Int where 1 <= it <= 200

// As in ?from=CURSOR&limit=20, where the cursor is the previous page's `next`.
pub data Wanted is http.Query { from: Text = "", limit: PageSize = 50 }

pub data Page<T> { items: List<T>, next: Text? }
pub Page<T: Json> is Json { writes_null = true }

// Returns the wanted page of `rows`, with each row as `show` gives it.
pub fn Wanted.page_of<K: SavedKey, V: Copy + Owned, O: Order<K, V, InMemory>, T: Owned>(
  self,
  take rows: store.Iter<K, V, InMemory, O>,
  show: fn(K, V) -> T,
) -> Page<T> {
  store.Page { items, next } = rows.page(@from, @limit, (key, row) => show(key, row))
  Page { items, next }
}
