// How a client asks for a part of a long list.
import server/http

pub type PageSize = Int where 1 <= it <= 1_000

// `from` is the `next` of the previous reply, which has none if it's the last.
pub data PageQuery is http.Query { from: Text = "", limit: PageSize = 200 }
