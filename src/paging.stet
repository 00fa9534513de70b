// How every list is asked for and sent, a page at a time.
import json { Json }
import server/http
import server/store

type PageSize = Int where 1 <= it <= 1000

// `from` is the `next` of the page before.
pub data Wanted is http.Query { from: Text = "", limit: PageSize = 100 }

pub data Page<Item> { items: List<Item>, next: Text? }
pub Page<Item: Json> is Json { writes_null = true }

pub fn reply<Item: Owned>(take page: store.Page<Item>) -> Page<Item> {
  Page { items: page.items, next: page.next }
}

// Pages a list that only grows at its end. It goes through a throwaway table to get the store's
// cursors, which say what list they're from, here by `name`. So as in every other list, a `from`
// that isn't its own gives the first page. With a plain position, such a `from` would skip items.
pub fn of_list<Item: Copy + Owned>(name: Text, items: [Item], wanted: Wanted) -> Page<Item> {
  var rows = store.Table<(Text, Int), Item, store.Unsaved>()

  // allow(lost-edit): this table is only here to be paged.
  for position, item in items { rows.insert((name, position), item) }
  reply(rows.all().under(name).page(wanted.from, wanted.limit, (_, item) => item))
}
