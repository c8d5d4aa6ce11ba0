# Cooldown Recipe Review

This is an HTTP service that checks the plan for cooling down a dilution refrigerator before anyone follows it. One wrong valve can send the fridge's costly helium mixture out through the pump exhaust, and the service finds the step in which that could happen.

An engineer uploads two files. The *recipe* lists the cooldown's steps, and the *valve map* says which of the plant's volumes each valve joins. The service follows the mixture from step to step. It refuses a recipe that can let mixture reach the exhaust, or that heats the still too early, and says which step is at fault. It stores any other recipe with its map, as a *review*. Operators then work from the review's *sheet*, which says which valves are open and where the mixture is after each step.

## An example

Run these commands from this folder. First build the server, start it, and wait for it to say `ok`:

```sh
stet build
tmp/main &
curl -s --retry 10 --retry-connrefused 127.0.0.1:8080/healthz
```

The [example map](example/valve-map.json) describes this plant:

    tank --V1-- inlet --V2-- still --V3-- pump line --V4-- exhaust
                  \___________V5____________/

Upload a [safe recipe](example/safe.json) with that map:

```sh
curl -s 127.0.0.1:8080/reviews -F recipe=@example/safe.json -F valve_map=@example/valve-map.json
```

The service accepts it. The review's id is made from the two files, so only the time will differ for you:

    {"id":"7051473f1dea8c69218fec196d889bc6","name":"Standard cooldown","step_count":5,
     "accepted_at":"2027-01-07T09:00:00.103Z"}

Use that id to get the sheet:

```sh
curl -s 127.0.0.1:8080/reviews/7051473f1dea8c69218fec196d889bc6/steps
```

It has the state of the plant after each step. Line breaks have been added to the replies on this page.

    {"steps":[
     {"step":1,"note":"Pump out the lines.","open_valves":["V4","V5"],
      "holding_mixture":["tank","still"],"still_heater":"off"},
     {"step":2,"open_valves":[],"holding_mixture":["tank","still"],"still_heater":"off"},
     {"step":3,"note":"Condense the mixture.","open_valves":["V1","V2"],
      "holding_mixture":["tank","inlet","still"],"still_heater":"off"},
     {"step":4,"condensation_complete":true,"open_valves":["V2"],
      "holding_mixture":["tank","inlet","still"],"still_heater":"off"},
     {"step":5,"note":"Circulate.","open_valves":["V2","V3","V5"],
      "holding_mixture":["tank","inlet","still","pump line"],"still_heater":"on"}
     ],"next":null,"refusal":null}

Now upload a [recipe that opens the tank](example/leaky.json) while the lines are still being pumped out:

```sh
curl -s 127.0.0.1:8080/reviews -F recipe=@example/leaky.json -F valve_map=@example/valve-map.json
```

The service refuses it, and names the step and the chain of open valves:

    {"error":"mixture_to_exhaust","message":"Step 2 opens tank to the pump exhaust through V1, V5, V4.",
     "step":2,"valves":["V1","V5","V4"],"volumes":["tank","inlet","pump line","exhaust"]}

When you've finished, stop the server:

```sh
kill $!
```

The server listens on `HOST` (127.0.0.1) and `PORT` (8080), and keeps its data in the folder `DATA` (data). Set those environment variables to change them. There's no sign-in, so run it only where everyone who can reach it may upload and read.

## What operators must do

The service sees only the two files, so an accepted recipe is safe only if operators do all of this:

- **Check that the map is true of your plant.** A recipe is judged against the map that comes with it.
- **Check that the sheet's `refusal` is null.** A review that an [earlier version](#older-reviews) stored may be unsafe by today's rules.
- **Start with every valve closed, the heater off, and mixture only in the tank and the still.** See to that before step 1.
- **Finish a recovery before you move that step's valves.** A step *recovers* a volume by having its mixture pumped back into the tank, and the sheet lists those volumes in `recovered_volumes`. Pump them empty first. Then move the valves, in any order, and keep the pump running until those volumes are shut off. The review checks only that the valves allow this, and can't tell that the pumping is finished.
- **Wait for condensation before you heat the still.** The sheet marks the step that records it with `condensation_complete`.

## The files

Both are JSON, and an unknown or repeated field is refused. Names have 1 to 200 bytes, and are compared exactly.

**A valve map** ([example](example/valve-map.json)) lists its `volumes`, and says which three of them are the `mixture_tank`, the `still` and the `pump_exhaust`. Each of its `valves` has a `name`, and `joins` two different volumes. A map can't list a volume or a valve twice, or name a volume that it doesn't list. Gas passes an open valve in both directions. The review knows of no other connections, so write parts that are always joined, such as a pump's two sides, as one volume.

**A recipe** ([example](example/safe.json)) has a `name` and one or more `steps`, which are numbered from 1. It starts with every valve closed and the heater off, and whatever a step doesn't mention stays as it was. A step may have:

| Field | Meaning |
|-|-|
| `open`, `close` | Lists of valves, with none in both. They may move in any order, or together |
| `pulse` | A list of valves that are opened for a moment and closed again, with none that's also in `open` or `close`. Listing one twice is the same as once, and an empty list is the same as none |
| `recovered` | A list of volumes that have been pumped back into the tank. Listing one twice is the same as once |
| `still_heater` | `"on"` or `"off"` |
| `condensation_complete` | `true` in at most one step. The heater may be on from that step onward, and never if there's none |
| `note` | Text for the operators, which isn't reviewed |

While a step is being done, every valve that was open before it and every valve that it opens or pulses may be open at once. If those make a path from the tank or the still to the exhaust, the step is unsafe, whichever list is written first. So close first, in a step of its own. A step may both open and close valves where no order can leak.

So `{"pulse": ["V4"]}` burps a line to the pump in one step, but is refused if mixture could get out in that moment. A step's pulses may overlap, so give each a step of its own if they mustn't. A pulsed valve ends its step closed, even if it was open when the step began, and stays closed until a later step opens it.

The tank and the still always hold mixture, and other volumes start empty. In each step, mixture spreads from every volume that holds it, through all the valves that may be open at once. A volume then holds it until it's recovered, so a line that's been filled and shut off can't just be pumped out.

A step's `recovered` volumes are empty once it's done, after its spreading, and may be filled again. Each must have an open path to the tank when the step begins. Once the step is done, it must have none to the tank, the still, or a volume that the step doesn't list. The tank and the still can't be recovered. [This example](example/recovering.json) recovers a line and then pumps it out.

The pump draws on the *tank's side*, which is the tank and every volume with an open path to it when the step begins. So that no order of moves can refill what's been pumped back, a step can't recover anything if:
- the still is on the tank's side, or
- it opens or pulses a valve that was shut, and that has an end on the tank's side, or
- a volume that it doesn't list is on the tank's side, and has no open path to the tank once the step is done.

## Routes

| Route | Reply |
|-|-|
| `POST /reviews` | Takes a multipart form with the files `recipe` and `valve_map`. If they're accepted, it's 201 with the review's `id`, `name`, `step_count` and `accepted_at`. A *repeat*, which is the same two files accepted again, gets 200 and the same review. Its files are stored afresh if the disk has room, and the review and its files read as before |
| `GET /reviews` | The accepted `reviews`, newest first, `?limit=` (50, at most 200) at a time. Pass `next` as `?from=` for the next page |
| `GET /reviews/:id` | One review |
| `GET /reviews/:id/steps` | The operators' sheet, below |
| `GET /reviews/:id/recipe`, `GET /reviews/:id/valve-map` | The file, as it was uploaded. If the disk has lost or damaged it, the download gets 503 or is cut off. Upload the same two files again to mend it, if they're still accepted |
| `GET /healthz` | 200 with the body `ok`, once the server is up |

A refusal has an `error` and a `message`. A request that isn't a form gets 415, one that's too large 413, and a malformed form, such as one with two recipes, 400 `bad_request`. A server that's too busy answers 503 `unavailable`, so try again. Otherwise an upload gets the first of these that applies:

| Status | `error` | Also has |
|-|-|-|
| 400 | `missing_file`, `bad_recipe` or `bad_valve_map` | |
| 422 | `unknown_valves` | Their names, in `valves` |
| 422 | `unknown_volumes` | The names in `recovered` that aren't in the map, in `volumes`, once each and in the recipe's order |
| 422 | `mixture_to_exhaust`, `unsafe_changeover`, `trapped_mixture`, `bad_recovery` or `early_heater` | The first faulty `step`, with `valves` and `volumes` |

The earliest faulty step is reported, whatever its danger, and within that step the first of these:
- `mixture_to_exhaust`: a path from the tank or the still to the exhaust is open once the step is done. `valves` is a shortest chain that's open then, and `volumes` is what it passes through.
- `unsafe_changeover`: such a path can be open while the step's valves move, as during a pulse. The chain is a shortest one among the valves that may be open at once.
- `trapped_mixture`: the step can spread mixture to the exhaust from some other volume. The chain is a shortest one among the valves that may be open at once, from a volume that held mixture when the step began. `filled_at` is the step in which that volume last went from empty to holding.
- `bad_recovery`: `volumes` has those that the step can't recover, once each and in the recipe's order. If it can't recover anything, that's all that it lists, and the `message` names the volume or valve at fault. Otherwise the `message` says what's wrong with the first. `valves` is empty.
- `early_heater`: the heater is on before condensation is recorded. `valves` and `volumes` are empty.

## The operators' sheet

`GET /reviews/:id/steps` gives `steps`, `next` and `refusal`. Each of `steps` is the state once that step is done, with names in the map's order, and has a `note` only if the step does:

    {"step":2,"note":"Recover.","recovered_volumes":["inlet","pump line"],"open_valves":["V5"],
     "holding_mixture":["tank","still"],"still_heater":"off"}

Only the steps that they apply to have these fields:
- `recovered_volumes` has the volumes to pump back into the tank before moving the step's valves, with each name once.
- `pulsed_valves` has the valves that the step pulses, with each name once. They aren't among its `open_valves`.
- `condensation_complete` is `true` in the step that records condensation. Wait for that before heating the still.

It gives 50 steps at a time, starting at step `?from=` (1). `next` is the following page's first step, or null. A `from` that isn't one of the recipe's step numbers gets 400, and an unknown id 404. If a file is lost or damaged, and the disk has no intact copy of it, the sheet gets 503 `file_lost` until someone uploads the same two files again. A server that's too busy answers 503 `unavailable`, so try again.

On every page, `refusal` is the body that uploading the review's files would be refused with today, or null if they pass. The sheet stops before the refused step, so later pages have no steps.

## Older reviews

Earlier versions of the service accepted recoveries that could be refilled, or didn't follow trapped mixture at all, and the first ones judged only the state after each step. The reviews that they stored stay listed, with their files, even if they'd now be refused. The list doesn't mark them, so **before following a review, check that its sheet's `refusal` is null.** Sending such a review's files again gets the 422 and leaves the review as it is, so it doesn't mend a file that the disk has lost. Such a review's sheet goes on getting `file_lost`, though that reply says to upload again.

## Limits

- An upload may have 2 MB, 10,000 steps, 1,000 volumes and 1,000 valves.
- One address may upload 600 times in 10 minutes, counting those that are refused, and then gets 429.
- The stored files may take 1 GiB in all, and there may be 50,000 reviews. An upload that would be accepted gets 403 past the first, and 507 past the second or on a full disk. A repeat that's accepted still gets 200, and other uploads still get their verdict.
- On a full disk, a repeat isn't stored afresh, so it doesn't mend a file that the disk has lost.
- A sheet finds its two files by searching the stored ones for their hashes. That takes about 0.3 s with 50,000 reviews, or up to about 3 s if their recipes are all of one size and fill the store. An intact copy in another review stands in for one that's lost.

## What's proved, and what's tested

What's *proved* holds for every input, and `stet prove` checks it. What's *tested* has only been tried on some inputs, by `stet test --scripts`. To audit the proofs, start with src/safety.stet, which defines "safe", and src/harms.stet, which says what that rules out.

**These are proved of the review,** for any two files. The proofs start from what the library's JSON reader makes of them. They also take a recovered volume to be empty once it's been pumped, and the pump to keep emptying whatever is open to the tank. [Operators must see to this](#what-operators-must-do).
- A review ends with a verdict, and doesn't panic, given enough time and memory.
- A file is refused as malformed just when the JSON reader refuses it, or it breaks a rule on this page. Otherwise what's reviewed has the very steps, valves and volumes that were read.
- A well-formed recipe is accepted with a well-formed map if, and only if, all of these hold:
  - No step leaves an open path from the tank or the still to the exhaust, or can open one while its valves move or are pulsed, in any order.
  - No step can spread mixture to the exhaust from any other volume that holds it.
  - Every recovery keeps the rules above.
  - The heater is off at every step before the one that records condensation.
  - It names only valves and volumes that are in the map. If it doesn't, the refusal lists all of the unknown valves, or else all of the unknown volumes, and no others.
- Whichever of an accepted step's valves have moved, nothing that could refill a volume that it recovers is open to that volume. The still never is. Any other volume is either recovered with it, or is open to the tank throughout the step.
- If its recoveries are pumped as operators are told to above, an accepted recipe never lets mixture get to the exhaust, however many steps that would take and in whatever order the valves move or are pulsed.
- Only a valid recovery empties a volume. Once a step is done, no open valve joins an empty volume to one that holds mixture.
- A step changes only the valves that it mentions, and leaves those as it says. A pulsed valve is closed once its step is done, and until a later step opens it.
- A recipe that's rejected as unsafe really is unsafe at the step given, and at no earlier one. Of that step's dangers, it gets the first in the order under Routes.
  - For `mixture_to_exhaust`, the chain leads from the tank or the still to the exhaust, and is open once the step is done.
  - For `unsafe_changeover`, it leads the same way. It's open if the step's valves, pulsed ones included, all open before any close.
  - For `trapped_mixture`, it leads to the exhaust from a volume that was filled in step `filled_at`, and hasn't been empty since. Mixture really gets there, and out along the chain, if in every step the valves all open before any close.
  - For `bad_recovery`, the volumes are all that the step lists if it can't recover anything, and otherwise just those that break the rules.

**These are proved of a page of the sheet,** for any two files and any first step:
- It has at most 50 steps, in order from the one asked for, with none skipped and none unsafe. A `next` is the step after its last. That the sheet goes on to the recipe's last step, or right up to the refused one, is only tested.
- Each step has its own note. Its open valves, its volumes holding mixture and its heater's state are just those that the review judged.
- Each step lists just the valves that it pulses, and shows none of them as open. It lists just the volumes that it recovers. It has each list only if there are some.
- The step that records condensation says so, and no other has that field.
- The page's `refusal` is the one that an upload of those files gets.

**These are proved of an upload and the store,** taking the store's library at its word:
- An upload is answered with the verdict on the whole of its `recipe` and `valve_map`, unless the form doesn't have one of each, the server is too busy, or storing fails. A refusal has the right status, and a 422 has the right `error`, `step`, `valves`, `volumes` and `filled_at`.
- An upload gets 200 or 201 only once its review has been saved, or one has been found under its id. Finding it is only tested.
- Only a recipe and a map that are safe together are handed over to be stored, and they're the upload's own two files. A new review has their id, and the recipe's name and step count.
- No route removes a stored review, or changes its name, step count or time.

**The compiler checks** that, apart from the store's own opening and upkeep, only the code that stores an accepted upload (`archive.save`) can change the store, or write or remove a file.

**The server checks at run time,** on every write, that a review's id was made from the two files that it holds, in order, and that a stored file is only replaced by a copy with the same hash. That isn't proved. It means that a review that mixes two uploads' files, or swaps its own, isn't saved. This rests on 128 bits of SHA-256. Each time a sheet is asked for, the files that are read for it, or that an upload hands to it, are checked against the review's hashes.

**These are only tested:**
- The form is read correctly, and the JSON reader refuses bad syntax, unknown or repeated fields, and names that are empty or too long.
- A rejection's chain is a shortest one.
- Unknown and badly recovered volumes are listed once each, in the recipe's order. A sheet's names are listed once each, in the map's order.
- The sheet's route reads `from`, finds the files whatever is being uploaded, and writes the JSON. It gives its 400, its 404 and its two kinds of 503 when it should.
- Every `message` is right, and so is the `error` of a 400. An accepted upload gets the right one of 200 and 201, with the right body.
- Ids are made from the files, reviews are listed, and downloads give the reviewed files, through crashes, disk faults and simultaneous uploads. Downloads can be resumed, and `/healthz` answers.
- A file that the disk has lost or damaged is never served as whole, and sending it again mends it.
- An older review is still listed and served, before and after its files get a 422. The tests start on the three folders in test/older-data, which earlier versions wrote.
- The limits on an upload's size and on the rate of uploads are kept, and the largest uploads and sheets are answered.
- A new review is refused when the disk or the store is full. The usual tests fill a small store, and slow/full.stet fills a real one, which needs over 1 GiB of free disk.
- Sheets are served in the largest stores, even during repeats, and a crowd gets 200 or 503 and never 500. slow/sheets.stet tries that, in about four minutes.

`stet test` doesn't run the two scripts in slow/, so run them like this:

    stet build
    PROGRAM=tmp/main PORT=8095 URL=http://127.0.0.1:8095 stet run slow/full.stet
    PROGRAM=tmp/main PORT=8095 URL=http://127.0.0.1:8095 stet run slow/sheets.stet
