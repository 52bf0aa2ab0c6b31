// The query string of a list that comes in pages. `cursor` is the `next` of the page before.
import server/http

pub type PageSize = Int where 1 <= it <= 1000
pub data Paging is http.Query { cursor: Text = "", limit: PageSize = 100 }
