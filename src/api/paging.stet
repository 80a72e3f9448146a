// The query for one page of a list.
import server/http

pub type PageSize = Int where 1 <= it <= 1_000

// `from` is the `next` of the page before.
pub data Paging { from: Text = "", limit: PageSize = 100 }
pub Paging is http.Query
