// Every list is sent in pages of the same shape.
import json { Json }
import server/http

pub type PageSize = Int where 1 <= it <= 200

// `from` is the `next` of the page before.
pub data PageQuery { from: Text = "", limit: PageSize = 50 }
pub PageQuery is http.Query

pub data Page<Item> { items: List<Item>, next: Text? }
pub Page<Item: Json> is Json { writes_null = true }
