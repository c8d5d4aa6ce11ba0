# Cooldown Recipe Review

An HTTP service that reviews a dilution refrigerator's cooldown recipe against the plant's valve map. It rejects a recipe that opens the mixture to the pump exhaust or heats the still too early, and keeps the others, with their maps, for the operators.

There's no sign-in, so run it only where everyone who can reach it may upload and read. NOTES.md has the open questions.

## Running it

    stet build
    tmp/main

It listens on `HOST` (127.0.0.1) and `PORT` (8080), and keeps its data in the folder `DATA` (data).

    curl 127.0.0.1:8080/reviews -F recipe=@example/safe.json -F valve_map=@example/valve-map.json
    curl 127.0.0.1:8080/reviews -F recipe=@example/leaky.json -F valve_map=@example/valve-map.json

The first is accepted, and the second gets:

    {"error":"mixture_to_exhaust","message":"Step 2 opens tank to the pump exhaust through V1, V5, V4.",
     "step":2,"valves":["V1","V5","V4"],"volumes":["tank","inlet","pump line","exhaust"]}

## The files

Both are JSON, and an unknown or repeated field is refused. Names have 1 to 200 bytes, and are compared exactly.

**A valve map** ([example](example/valve-map.json)) lists its `volumes`, and says which three of them are the `mixture_tank`, the `still` and the `pump_exhaust`. Each of its `valves` has a `name`, and `joins` two different volumes. Gas passes an open valve in both directions. The review knows of no other connections, so write parts that are always joined, such as a pump's two sides, as one volume.

**A recipe** ([example](example/safe.json)) has a `name` and `steps`, which are numbered from 1. It starts with every valve closed and the heater off, and whatever a step doesn't mention stays as it was. A step may have:

| Field | Meaning |
|-|-|
| `open`, `close` | Lists of valves, with none in both. The state after the step is what's reviewed, so **operators must close a step's valves before they open any** |
| `still_heater` | `"on"` or `"off"` |
| `condensation_complete` | `true` in at most one step. The heater may be on from that step onward, and never if there's none |
| `note` | Text for the operators, which isn't reviewed |

An upload may have 2 MB, 10,000 steps, 1,000 volumes and 1,000 valves.

## Routes

| Route | Reply |
|-|-|
| `POST /reviews` | Takes a multipart form with the files `recipe` and `valve_map`. If they're accepted, it's 201 with the review's `id`, `name`, `step_count` and `accepted_at`. The same two files again get 200 and the same review |
| `GET /reviews` | The accepted `reviews`, newest first, `?limit=` (50, at most 200) at a time. Pass `next` as `?from=` for the next page |
| `GET /reviews/:id` | One review |
| `GET /reviews/:id/recipe`, `GET /reviews/:id/valve-map` | The file, as it was uploaded |

A refusal has an `error` and a `message`. An upload gets the first of these that applies:

| Status | `error` | Also has |
|-|-|-|
| 400 | `missing_file`, `bad_recipe` or `bad_valve_map` | |
| 422 | `unknown_valves` | Their names, in `valves` |
| 422 | `mixture_to_exhaust` or `early_heater` | The first unsafe `step`. For a leak, `valves` is the open chain from the mixture to the exhaust, and `volumes` is what it passes through. For the heater, both are empty |

## What's proved, and what's tested

Proved, for every recipe and map once their JSON has been read, whenever the review gives a verdict:
- No step of an accepted recipe leaves an open path from the tank or the still to the exhaust.
- In an accepted recipe, the heater is off at every step before the one that records condensation.
- An accepted recipe names only valves that are in the map. A refusal for unknown valves lists all of them, and no others.
- A step changes only the valves that it mentions, and leaves those as it says.
- A recipe that's rejected as unsafe really is unsafe at the step given, and at no earlier one. A leak's chain is open at that step, and leads from the tank or the still to the exhaust.

It's also proved that no route changes or removes a stored review, and the compiler checks that the function which stores reviews is only given accepted ones.

Only tested: reading the form and the JSON, and which files are refused as malformed; that a review always ends with a verdict; that a leak's chain is a shortest one; turning a verdict into its reply, including the chain's names; listing; and that the stored files are the reviewed ones, through crashes, disk faults and simultaneous uploads.
