# Cooldown Recipe Review

An HTTP service that reviews a dilution refrigerator's cooldown recipe against the plant's valve map. It rejects a recipe that can open the mixture to the pump exhaust or that heats the still too early, and keeps the others, with their maps, for the operators.

## Limits

- There's no sign-in, so run it only where everyone who can reach it may upload and read.
- A cooldown starts with every valve closed and the heater off, and operators must see to that before step 1.
- A recipe is judged against the map that comes with it, so operators must check that the map is true of their plant.
- Mixture that's trapped between closed valves isn't followed, so a recipe may fill a line, shut it off and later vent it.
- A repeat of an accepted upload gets 200 on a full disk, without being stored afresh, so it doesn't mend a file that the disk has lost.

## Running it

    stet build
    tmp/main

It listens on `HOST` (127.0.0.1) and `PORT` (8080), and keeps its data in the folder `DATA` (data).

    curl 127.0.0.1:8080/reviews -F recipe=@example/safe.json -F valve_map=@example/valve-map.json
    curl 127.0.0.1:8080/reviews -F recipe=@example/leaky.json -F valve_map=@example/valve-map.json

The first is accepted, and the second gets:

    {"error":"mixture_to_exhaust","message":"Step 2 opens tank to the pump exhaust through V1, V5, V4.",
     "step":2,"valves":["V1","V5","V4"],"volumes":["tank","inlet","pump line","exhaust"]}

## The files

Both are JSON, and an unknown or repeated field is refused. Names have 1 to 200 bytes, and are compared exactly.

**A valve map** ([example](example/valve-map.json)) lists its `volumes`, and says which three of them are the `mixture_tank`, the `still` and the `pump_exhaust`. Each of its `valves` has a `name`, and `joins` two different volumes. Gas passes an open valve in both directions. The review knows of no other connections, so write parts that are always joined, such as a pump's two sides, as one volume.

**A recipe** ([example](example/safe.json)) has a `name` and `steps`, which are numbered from 1. It starts with every valve closed and the heater off, and whatever a step doesn't mention stays as it was. A step may have:

| Field | Meaning |
|-|-|
| `open`, `close` | Lists of valves, with none in both. They may move in any order, or together |
| `still_heater` | `"on"` or `"off"` |
| `condensation_complete` | `true` in at most one step. The heater may be on from that step onward, and never if there's none |
| `note` | Text for the operators, which isn't reviewed |

While a step is being done, every valve that was open before it and every valve that it opens may be open at once. If those make a path from the tank or the still to the exhaust, the step is unsafe, whichever list is written first. So close first, in a step of its own. A step may both open and close valves where no order can leak.

An upload may have 2 MB, 10,000 steps, 1,000 volumes and 1,000 valves.

## Routes

| Route | Reply |
|-|-|
| `POST /reviews` | Takes a multipart form with the files `recipe` and `valve_map`. If they're accepted, it's 201 with the review's `id`, `name`, `step_count` and `accepted_at`. A *repeat*, which is the same two files accepted again, gets 200 and the same review. Its files are stored afresh if the disk has room, and the review and its files read as before |
| `GET /reviews` | The accepted `reviews`, newest first, `?limit=` (50, at most 200) at a time. Pass `next` as `?from=` for the next page |
| `GET /reviews/:id` | One review |
| `GET /reviews/:id/recipe`, `GET /reviews/:id/valve-map` | The file, as it was uploaded. If the disk has lost or damaged it, the download gets 503 or is cut off. Upload the same two files again to mend it, if they're still accepted |

A refusal has an `error` and a `message`. A request that isn't a form gets 415, one that's too large 413, and a malformed form, such as one with two recipes, 400 `bad_request`. A server that's too busy answers 503 `unavailable`, so try again. Otherwise an upload gets the first of these that applies:

| Status | `error` | Also has |
|-|-|-|
| 400 | `missing_file`, `bad_recipe` or `bad_valve_map` | |
| 422 | `unknown_valves` | Their names, in `valves` |
| 422 | `mixture_to_exhaust`, `unsafe_changeover` or `early_heater` | The first unsafe `step`, with `valves` and `volumes` |

The earliest unsafe step is reported, whatever its danger, and within that step the first of these:
- `mixture_to_exhaust`: a path is open once the step is done. `valves` is a shortest chain from the mixture to the exhaust that's open then, and `volumes` is what it passes through.
- `unsafe_changeover`: a path can be open while the step's valves move. The chain is a shortest one among the valves that may be open at once.
- `early_heater`: the heater is on before condensation is recorded. `valves` and `volumes` are empty.

## Older reviews

Earlier versions of the service judged only the state after each step. The reviews that they stored stay listed, with their files, even if they'd now get `unsafe_changeover`. So **whoever follows an older review must still close a step's valves before opening any.** Only its `accepted_at` shows that a review is an older one. Sending such a review's files again gets the 422 and leaves the review as it is, so it doesn't mend a file that the disk has lost.

## What's proved, and what's tested

**Proved** of the review, for any two files. The proofs start from what the library's JSON reader makes of them.
- A review ends with a verdict, and doesn't panic, given enough time and memory.
- A file is refused as malformed just when the JSON reader refuses it, or it breaks a rule on this page or in NOTES.md. Otherwise what's reviewed has the very steps, valves and volumes that were read.
- A well-formed recipe is accepted with a well-formed map if, and only if, all three of these hold:
  - No step leaves an open path from the tank or the still to the exhaust, or can open one while its valves move, in any order.
  - The heater is off at every step before the one that records condensation.
  - It names only valves that are in the map. If it doesn't, the refusal lists all of the unknown ones, and no others.
- A step changes only the valves that it mentions, and leaves those as it says.
- A recipe that's rejected as unsafe really is unsafe at the step given, and at no earlier one. Of that step's dangers, it gets the first in the order above. A chain leads from the tank or the still to the exhaust. For `mixture_to_exhaust` it's open once the step is done, and for `unsafe_changeover` it's open if the step's valves open before any close.

**Proved** of an upload and the store, taking the store's library at its word:
- The upload's handler answers with the verdict on the whole of the form's `recipe` and `valve_map`, unless the form doesn't have one of each, the server is too busy, or storing fails. A refusal has the right status, and a 422 has the right `error`, `step`, `valves` and `volumes`, by name and in order.
- A 200 or a 201 comes only after `archive.save` has saved a change, or looked up that pair's id and found a review. The lookup itself is only tested.
- Only a pair that's safe together can be given to `archive.save`, and the handler gives it the form's two files, each in its own place. The row that it adds has that pair's id, and the recipe's name and step count.
- No route removes a stored review, or changes its name, step count or time.

**Checked by the compiler:** apart from the store's own opening and upkeep, only `archive.save` can change the store, or write or remove a file.

**Checked at run time,** on every write, and not proved: a review's id was made from the two files that it holds, in order, and a stored file is only replaced by a copy with the same hash. So a review that mixes two uploads' files, or swaps its own, isn't saved. This rests on 128 bits of SHA-256.

**Only tested:**
- Reading the form, and what the JSON reader refuses: bad syntax, unknown or repeated fields, and names that are empty or too long.
- That a rejection's chain is a shortest one.
- Every `message`, the `error` of a 400, and whether an accepted upload gets 200 or 201, and with what body.
- How ids are made, listing, and that downloads give the reviewed files, through crashes, disk faults and simultaneous uploads.
- That a file which the disk has lost or damaged is never served as whole, and that sending it again mends it.
- That an older review is still listed and served, before and after its files get a 422. The tests start on test/older-data, which an earlier version wrote.
- The limits on an upload's size and on the rate of uploads, and that the largest uploads are answered.
- The refusals when the disk or the quota is full. The gate fills a small quota, and slow/full.stet fills the real one, which needs over 1 GiB of free disk:

      stet build
      PROGRAM=tmp/main PORT=8095 URL=http://127.0.0.1:8095 stet run slow/full.stet
