// The HTTP API, which README.md describes.
import error
import json { Json }
import multipart
import tasks
import server/attachments
import server/http { Anyone, Request, Response }
import server/rate
import server/verbs { Verbs }
import ./archive
import ./file_search
import ./refusals { UnknownValvesReply, UnknownVolumesReply, UnsafeReply, refusal_for }
import ./review { Verdict }
import ./sheet
import ./state { database, Review }

const max_upload_bytes = 2_000_000
const time_to_give_up = 5s

pub fn add_routes(edit router: http.Router<()>) {
  router.read("GET /reviews", list)
  router.read("GET /reviews/:id", show)
  router.stream("GET /reviews/:id/recipe", download_recipe)
  router.stream("GET /reviews/:id/valve-map", download_valve_map)

  // Finding a sheet's files can take seconds in a large store, and running out of CPU time
  // gets 500. A request's 30 s are over long before this is.
  router.with(http.Options { cpu: 60s }, group => group.read("GET /reviews/:id/steps", show_steps))

  // The longest review takes more than the usual 250 ms, after which it couldn't be saved.
  router.with(http.Options { max_body: max_upload_bytes, cpu: 5s }, group => {
    group.write("POST /reviews", upload)
  })
}

data ReviewReply is Json { id: Text, name: Text, step_count: Int, accepted_at: Moment }

fn review_reply(id: Str, review: Review) -> ReviewReply {
  ReviewReply {
    id,
    name: review.name,
    step_count: review.step_count,
    accepted_at: review.accepted_at,
  }
}

type PageSize = Int where 1 <= it <= 200
data PageQuery is http.Query { from: Text = "", limit: PageSize = 50 }

data ListReply { reviews: List<ReviewReply>, next: Text? }
ListReply is Json { writes_null = true }

fn list(_: Anyone, request: Request, query: PageQuery) -> ListReply {
  database.read(request, state => {
    newest_first = state.reviews.all_by(it => it.accepted_at).reversed()
    page =
      newest_first.page(query.from, query.limit, (id, review) => some(review_reply(id, review)))
    ListReply { reviews: page.items, next: page.next }
  })
}

fn show(_: Anyone, id: Str) -> ReviewReply { review_reply(id, stored_review(id)) }

data StepsQuery is http.Query { from: Int = 1 }

data StepsReply { steps: List<sheet.Row>, next: Size?, refusal: json.RawJson? }
StepsReply is Json { writes_null = true }

fn show_steps(_: Anyone, request: Request, id: Str, query: StepsQuery) -> Response {
  step_count = stored_review(id).step_count
  if not (1 <= query.from <= step_count) {
    fail error.bad_request("from must be one of the recipe's steps, 1 to {step_count}")
  }

  // A busy server gives up with 503, just before the request's own time limit would make that
  // a 504.
  body = tasks.limit_waits(tasks.deadline_left() - time_to_give_up, () => {
    files = file_search.read_files(id)

    // A page can have tens of megabytes of names, so it's also encoded here.
    request.compute(() => json.encode(steps_reply(files, query.from)))
  })

  http.json(200, body)
}

fn steps_reply(files: file_search.Files, from: Size) -> StepsReply {
  proved require from >= 1
  claim result.steps == sheet.page(files.recipe, files.valve_map, from).rows
    and result.next == sheet.page(files.recipe, files.valve_map, from).next

  // Every page quotes the refusal that an upload of these files would get.
  claim identical(result.refusal, refusal_for(review.judge(files.recipe, files.valve_map))?.body)

  page = sheet.page(files.recipe, files.valve_map, from)
  StepsReply { steps: page.rows, next: page.next, refusal: refusal_for(page.verdict)?.body }
}

fn download_recipe(_: Anyone, edit out: http.Stream, request: Request, id: Str) {
  send_file(request, id, review => review.recipe, "recipe-{id}.json", edit out)
}

fn download_valve_map(_: Anyone, edit out: http.Stream, request: Request, id: Str) {
  send_file(request, id, review => review.valve_map, "valve-map-{id}.json", edit out)
}

fn stored_review(id: Str) -> Review { error.found(archive.find(id)) }

fn send_file(
  request: Request,
  id: Str,
  file_of: fn(Review) -> attachments.File,
  name: Str,
  edit out: http.Stream,
) {
  folder = database.upload_folder()
  loop {
    file = file_of(stored_review(id))
    return attachments.send(request, folder, file, "application/json", name, edit out) catch e {
      // A repeated upload may have replaced this copy before it was opened.
      if out.status() == 0 and file_of(stored_review(id)) != file { continue }
      fail e
    }
  }
}

type Uploads {}
Uploads is http.Limit { rate = rate.Rate { name: "uploads", n: 600, per: 10m } }

fn upload(_: Anyone<Uploads>, request: Request, form: multipart.Form) -> Response {
  // What's stored is the form's two files, each in its own place.
  claim before archive.save(accepted) {
    accepted.recipe_file == file_in(form, "recipe")
      and accepted.map_file == file_in(form, "valve_map")
  }

  // The reply is the one for the verdict on those files.
  claim before reply_to(verdict) {
    identical(verdict, review.judge(file_in(form, "recipe"), file_in(form, "valve_map")))
  }

  claim if succeeds { last reply_to returned reply and identical(reply, result) }

  // An upload goes without that reply only if the form lacks a file, the server can't take on the
  // work, or storing fails.
  claim if fails {
    file_in failed _ or Request.compute failed _ or reply_to failed _
  }

  recipe_file = file_in(form, "recipe")
  map_file = file_in(form, "valve_map")
  reply_to(request.compute(() => review.judge(recipe_file, map_file)))
}

fn file_in(form: multipart.Form, field: Literal) -> [u8] {
  // It's the whole of that field's file, and is refused only if the form doesn't have just one.
  claim if form.file(field) returns some(sent) {
    succeeds and result == sent.content
  } else {
    fails
  }

  file = form.file(field)
    else fail error.bad_request("the form needs a file called {field}", code: "missing_file")
  file.content
}

// An accepted upload is stored first.
fn reply_to(verdict: Verdict) -> Response {
  // Only storing can fail, and an engineer is told "accepted" only once it's done.
  claim if fails { verdict is :accepted(_) }
  claim if succeeds and verdict is :accepted(_) {
    any archive.save returned saved {
      result.status == if saved.is_new { 201 } else { 200 }
    }
  }

  claim if succeeds and refusal_for(verdict) is some(refusal) {
    result.bytes() == refusal.body.text().bytes
  }

  claim if succeeds and verdict is :rejected(rejection) {
    result.status == 422
      and result.bytes() is some(body)
      and json.try_decode<UnsafeReply>(body) is some(reply)
      and reply.reports(rejection)
  }

  claim if succeeds and verdict is :unknown_valves(names) {
    result.status == 422
      and result.bytes() is some(body)
      and json.try_decode<UnknownValvesReply>(body) is some(reply)
      and reply.error == "unknown_valves"
      and reply.valves == names
  }

  claim if succeeds and verdict is :unknown_volumes(names) {
    result.status == 422
      and result.bytes() is some(body)
      and json.try_decode<UnknownVolumesReply>(body) is some(reply)
      and reply.error == "unknown_volumes"
      and reply.volumes == names
  }

  claim if succeeds and verdict is :bad_recipe(_) | :bad_valve_map(_) { result.status == 400 }

  if refusal_for(verdict) is some(refusal) { return http.json(refusal.status, refusal.body.text()) }

  :accepted(accepted) = verdict else panic("any other verdict is refused")
  saved = archive.save(accepted)
  http.json_of(if saved.is_new { 201 } else { 200 }, review_reply(saved.id, saved.review))
}
