import server/http

pub type PageSize = Int where 1 <= it <= 200

// The query of a route that lists. `from` is the previous page's `next`.
pub data Paging is http.Query { from: Text = "", limit: PageSize = 50 }
