# Reviews

## 2027-01-07, of a752036
One minor bug was found. No verdict, sheet or download that was served broke the rules in README.md.

### Tried, on the built server
- 4,000 random recipes on maps of 4 to 140 volumes, with pulses and recoveries, against a model written for this review. Every verdict, chain, `filled_at` and page of a sheet agreed.
- Odd JSON, names, forms and queries: nulls, escaped or repeated fields, a byte order mark, half a surrogate pair, odd file names, a reused idempotency key, another site's upload, and the edges of `from` and `limit`.
- 32 callers repeating and reading one review, and 10 kills during uploads. All 1,496 acknowledged reviews came back whole, and were listed once each.
- Stored files that were removed, cut, changed or linked, a cut journal, a second server on the same data, and both folders of older data.
- The largest uploads and sheets, each under half a second, and stores filled to 50,000 reviews and to 1 GiB. A full disk wasn't tried.

### Bugs
1. **In a large store, a sheet gets 500 while its review's files are being sent again.**
   - **Input:** Store example/safe.json with example/valve-map.json, and about 49,000 other reviews. Those here had one step, with a note of 0 to 399 bytes. Send the example's two files again every 0.1 s, which for the first minute is within one address's rate limit. Meanwhile, ask for its `GET /reviews/:id/steps`.
   - **Right answer:** 200 with the sheet, which takes 0.3 s otherwise. README.md says that after a repeat "the review and its files read as before", and the disk always has an intact copy. Even a busy server is to answer 503.
   - **What it did:** 13 of 25 requests got 500 `over_cpu`, after 1.3 to 1.9 s, while the repeats got 200. With 49,000 recipes of 21,000 bytes each, 4 of 4 got 500, after 9 to 10 s. With 50,000 of those, it also happened once at one repeat a second.
   - Nothing is lost, and the sheet is served once the repeats stop. Repeats of another review didn't cause it, and it wasn't seen in three tries with 10,000 reviews or fewer.

### For the owner to decide
The examples use example/valve-map.json.

1. **An accepted recipe can lose mixture if a recovering step's moves are done in the wrong order.** Both of these get 201, and their sheets show the inlet as empty from step 2:
   - `[{"open":["V1"]}, {"close":["V1"],"pulse":["V2"],"recovered":["inlet"]}, {"open":["V4","V5"]}]`
   - `[{"open":["V1","V2"]}, {"close":["V1","V2"],"recovered":["inlet"]}, {"open":["V4","V5"]}]`

   If V1 is closed first, the still fills the inlet through V2, and step 3 vents it. The first is the open question in NOTES.md. The second has no pulse, so refusing only the first would leave it. README.md's Limits put this on the operators, but rule 1 in NOTES.md says that no order of moves loses mixture. Should such a step be refused?
2. **The sheet doesn't say that a step recovers anything.** In both recipes above, the only sign is that the inlet drops out of `holding_mixture`. Someone who works from the sheet alone isn't told to pump it back, or to pulse first, unless the engineer wrote a note. Should the sheet show `recovered`?
3. **The list doesn't mark an older review that's now unsafe.** Those in test/older-data and test/trapping-data are listed like any other, and only their sheets have the refusal, as README.md says. Someone who just downloads the recipe gets no warning.
4. **Nothing ties a map to the real plant, or retires a recipe.** Anyone who can reach the server can get a leaky recipe accepted with a map that hides the path, under a good recipe's name. It's then listed ahead of the good one, and can't be removed. README.md and NOTES.md give each part of this.
5. **A journal that's cut short after a kill loses reviews, with only a line in the log.** With data/state.1 cut in half by hand, the server started, and 4 of 5 acknowledged reviews got 404. After a clean stop, it refuses to start instead. This is the store library's way, and a kill alone lost nothing. README.md says nothing of backups.
6. **A sheet in a full store can take longer than README.md's "about a second".** With about 50,000 recipes of 21,000 bytes each, it took up to 1.7 s, and 3.7 s when the files weren't cached.

## 2027-01-07, a second review, of e88f2bf
Two minor bugs were found. In both, a sheet that should be served gets an error. No wrong verdict, sheet or download was seen, and no data was lost. The bug and the gaps above are still open.

### Tried, on the built server
This review looked where the first didn't, so it didn't check verdicts against a model again.
- Files whose sizes are at or near a multiple of 64 KiB, 200 resumed downloads, HEAD and conditional requests, and a slow download during a repeat.
- Forms that are chunked, gzipped, cut short or laid out as other clients write them, and files that are swapped, in other encodings, deeply nested or of the wrong JSON shape.
- Paging through 3,600 reviews while 24 callers uploaded, with many ties in time, and with cursors that were altered or kept over a restart.
- 1,000 uploads whose callers hung up, and a forged `x-forwarded-for` against the rate limit.
- Writes that fail, in a stored file and in the journal. A limit on file size stood in for a full disk. New uploads got 507, a repeat got 200, and every acknowledged review outlasted a restart.
- Odd `DATA` paths, and a data/blobs that was linked elsewhere, was removed or had stray files.
- Up to 128 of the longest reviews and sheets at once, and sheets in stores of up to 50,000 reviews or 1 GiB. At 128 long sheets, the server library held some off with 429.

### Bugs
1. **In a large store, a sheet sometimes gets 500 on an idle server.** It's the reply of the first review's bug, but needs no repeats, so check a fix for that one against this too.
   - **Input:** Store example/safe.json with example/valve-map.json. Add 49,999 reviews with the same map, where the nth is named `r<n>` and has one step with a note of n mod 400 bytes. Restart, and wait 20 s. With nothing else going on, ask for the example's `GET /reviews/:id/steps` 100 times, one after another.
   - **Right answer:** 200 with the sheet each time. The store is within its limits and the files are intact. README.md says that finding them "takes up to about a second in a full store".
   - **What it did:** 3 of 100 got 500 `over_cpu` after about 0.35 s, with the advice to "ask for less at a time". With 2, 4 or 16 callers it was also 3 of 100, and other reviews' sheets failed too.
   - It's near a limit on CPU time, so the rate will vary by machine. A second store that was built the same way failed 1 of 300 at 50,000 reviews, and 1 of 300 at 42,000, again with a lone caller. None of 600 failed at 25,000 and 35,000. Asking again usually works.
2. **A sheet gets 503 though the disk has an intact copy, while the review that holds that copy is being sent again.**
   - **Input:** Store example/safe.json with example/valve-map.json, and remove that map's file from data/blobs. Store example/recovering.json with the same map, and 5,000 one-step reviews whose map has a space added at its end. Send recovering.json and its map again every 0.1 s, and meanwhile ask for safe.json's sheet.
   - **Right answer:** 200 with the sheet. README.md says that "an intact copy in another review stands in for one that's lost", and it and rule 9 in NOTES.md give 503 for when the disk has none.
   - **What it did:** 34 of 300 requests got 503, and the log said "a stored file is lost or damaged". Without the repeats, all 300 got 200, and recovering.json's own sheet was served in all 100 tries during them. It wasn't seen with 1,000 reviews or fewer.

### For the owner to decide
The examples use example/valve-map.json, and each was tried.

1. **A line may be recovered through the still.** `[{"open":["V1","V2","V3"]}, {"close":["V3"],"recovered":["pump line"]}, {"open":["V4"]}]` gets 201. The pump line's only path to the tank runs through the still, which is taken always to hold mixture, yet the line counts as empty and step 3 opens it to the exhaust. That keeps README.md's rules. Can a line really be emptied that way?
2. **README.md's "do the pulses first" is wrong where the pulsed valve is the way back to the tank.** `[{"open":["V1"]}, {"pulse":["V1"],"recovered":["inlet"]}, {"open":["V4","V5"]}]` gets 201. An operator who pulses first has shut V1 before the inlet is pumped back, and if they go on, step 3 vents it. Here the pulse has to come last. Should such a step be refused, or the advice changed?
3. **The sheet doesn't show `condensation_complete`.** In example/safe.json's sheet, step 4 only closes V1, and step 5 has the heater on. Nothing tells an operator to wait for condensation in between, unless the engineer wrote a note. This is like the first review's gap about `recovered`.
4. **A lost file looks like a busy server.** The sheet then gets 503 `unavailable`, with "it can't be done now", and only the log says that a file is lost. README.md tells callers to try again on that reply, but this one lasts until someone sends the files again.
5. **A refused pulse can get advice that doesn't help.** `[{"pulse":["V3","V4"]}]` is rightly refused, but is told "Close first, in a step of its own." Nothing is open, and adding that step gets the same refusal.
