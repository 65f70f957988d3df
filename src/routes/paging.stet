// What every list's request and reply have in common.
import json { Json }
import server/http
import server/store

pub type PageSize = Int where 1 <= it <= 200
pub data Wanted is http.Query { from: Text = "", limit: PageSize = 50 }

// To get the following page, pass `next` as `from`. The last page has none.
pub data Listing<T> { items: List<T>, next: Text? }

pub Listing<T: Json> is Json

pub fn listing<T: Owned>(take page: store.Page<T>) -> Listing<T> {
  Listing { items: take page.items, next: take page.next }
}
