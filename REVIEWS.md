# Reviews

## 2027-01-07, of a752036
One minor bug was found. No verdict, sheet or download that was served broke the rules in README.md.

### Tried, on the built server
- 4,000 random recipes on maps of 4 to 140 volumes, with pulses and recoveries, against a model written for this review. Every verdict, chain, `filled_at` and page of a sheet agreed.
- Odd JSON, names, forms and queries: nulls, escaped or repeated fields, a byte order mark, half a surrogate pair, odd file names, a reused idempotency key, another site's upload, and the edges of `from` and `limit`.
- 32 callers repeating and reading one review, and 10 kills during uploads. All 1,496 acknowledged reviews came back whole, and were listed once each.
- Stored files that were removed, cut, changed or linked, a cut journal, a second server on the same data, and both folders of older data.
- The largest uploads and sheets, each under half a second, and stores filled to 50,000 reviews and to 1 GiB. A full disk wasn't tried.

### Bugs
1. **In a large store, a sheet gets 500 while its review's files are being sent again.**
   - **Input:** Store example/safe.json with example/valve-map.json, and about 49,000 other reviews. Those here had one step, with a note of 0 to 399 bytes. Send the example's two files again every 0.1 s, which for the first minute is within one address's rate limit. Meanwhile, ask for its `GET /reviews/:id/steps`.
   - **Right answer:** 200 with the sheet, which takes 0.3 s otherwise. README.md says that after a repeat "the review and its files read as before", and the disk always has an intact copy. Even a busy server is to answer 503.
   - **What it did:** 13 of 25 requests got 500 `over_cpu`, after 1.3 to 1.9 s, while the repeats got 200. With 49,000 recipes of 21,000 bytes each, 4 of 4 got 500, after 9 to 10 s. With 50,000 of those, it also happened once at one repeat a second.
   - Nothing is lost, and the sheet is served once the repeats stop. Repeats of another review didn't cause it, and it wasn't seen in three tries with 10,000 reviews or fewer.

### For the owner to decide
The examples use example/valve-map.json.

1. **An accepted recipe can lose mixture if a recovering step's moves are done in the wrong order.** Both of these get 201, and their sheets show the inlet as empty from step 2:
   - `[{"open":["V1"]}, {"close":["V1"],"pulse":["V2"],"recovered":["inlet"]}, {"open":["V4","V5"]}]`
   - `[{"open":["V1","V2"]}, {"close":["V1","V2"],"recovered":["inlet"]}, {"open":["V4","V5"]}]`

   If V1 is closed first, the still fills the inlet through V2, and step 3 vents it. The first is the open question in NOTES.md. The second has no pulse, so refusing only the first would leave it. README.md's Limits put this on the operators, but rule 1 in NOTES.md says that no order of moves loses mixture. Should such a step be refused?
2. **The sheet doesn't say that a step recovers anything.** In both recipes above, the only sign is that the inlet drops out of `holding_mixture`. Someone who works from the sheet alone isn't told to pump it back, or to pulse first, unless the engineer wrote a note. Should the sheet show `recovered`?
3. **The list doesn't mark an older review that's now unsafe.** Those in test/older-data and test/trapping-data are listed like any other, and only their sheets have the refusal, as README.md says. Someone who just downloads the recipe gets no warning.
4. **Nothing ties a map to the real plant, or retires a recipe.** Anyone who can reach the server can get a leaky recipe accepted with a map that hides the path, under a good recipe's name. It's then listed ahead of the good one, and can't be removed. README.md and NOTES.md give each part of this.
5. **A journal that's cut short after a kill loses reviews, with only a line in the log.** With data/state.1 cut in half by hand, the server started, and 4 of 5 acknowledged reviews got 404. After a clean stop, it refuses to start instead. This is the store library's way, and a kill alone lost nothing. README.md says nothing of backups.
6. **A sheet in a full store can take longer than README.md's "about a second".** With about 50,000 recipes of 21,000 bytes each, it took up to 1.7 s, and 3.7 s when the files weren't cached.
