// The HTTP API, which README.md describes.
import json { Json }
import server/http { Anyone, Request }
import server/verbs { Verbs }
import ./state { database, Review }

pub fn add_routes(edit router: http.Router<()>) { router.read("GET /reviews", list) }

data ReviewReply is Json { id: Text, name: Text, step_count: Int, accepted_at: Moment }

fn review_reply(id: Str, review: Review) -> ReviewReply {
  ReviewReply {
    id,
    name: review.name,
    step_count: review.step_count,
    accepted_at: review.accepted_at,
  }
}

type PageSize = Int where 1 <= it <= 200
data PageQuery is http.Query { from: Text = "", limit: PageSize = 50 }

data ListReply { reviews: List<ReviewReply>, next: Text? }
ListReply is Json { writes_null = true }

fn list(_: Anyone, request: Request, query: PageQuery) -> ListReply {
  database.read(request, state => {
    newest_first = state.reviews.all_by(it => it.accepted_at).reversed()
    page =
      newest_first.page(query.from, query.limit, (id, review) => some(review_reply(id, review)))
    ListReply { reviews: page.items, next: page.next }
  })
}
