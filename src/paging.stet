// How a long list is asked for. `from` is the `next` of the page before.
import server/http

pub type PageSize = Int where 1 <= it <= 200

pub data Wanted is http.Query { from: Text = "", limit: PageSize = 50 }
