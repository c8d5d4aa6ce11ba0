# Notes

## Open questions for the owner
- **Should sending the files again mend an older review that would now be refused?** Its sheet's `file_lost` says to do that, but the upload gets its 422 and stores nothing, so the sheet goes on saying so. The service can't tell such a review from others without the lost file. Nobody should follow that recipe, and the 422 says why.

## Rules that must always hold
1. No step of an accepted recipe leaves an open path from the mixture tank or the still to the pump exhaust. In a recipe that the service accepts today, no order of moving its steps' valves lets mixture reach the exhaust, however many steps it takes. That includes the moment for which a pulsed valve is open. Only a valid recovery empties a volume, and once its pumping is finished, no order of its step's moves refills a volume that it recovers.
2. In an accepted recipe, the still heater is off at every step before the one that records condensation as complete.
3. A recipe that names a valve that isn't in the map is refused, with all of the unknown names. Otherwise, so is one that recovers a volume that isn't in the map.
4. A step changes only the valves that it mentions. A pulsed valve is closed once its step is done.
5. A rejection names the first faulty step, and its chain's valves can really be open together in that step. For `trapped_mixture`, some order of moves really brings mixture along that chain. A recipe that breaks no rule is accepted.
6. Only accepted recipes are stored, and operators get the very recipe and valve map that were reviewed, which never change or go missing. Whatever is uploaded later, every field of a stored review and both of its files stay as they were, even if it would now be rejected.
7. An upload gets 200 or 201 only once its files are safely stored, even if an earlier copy was lost. The one exception is a repeat on a full disk.
8. The operators' sheet shows the very state that the review judges, and never an unsafe step. Each of its pages has the refusal that the review's files would get today. It shows just the valves that each step pulses, the volumes that each step recovers, and the step that records condensation.
9. A sheet is made only from the very bytes that were reviewed. In any store within the limits, it's served if the disk has intact copies of them, even in other reviews, and the server isn't too busy, whatever is being uploaded. If the disk has none, and no upload of them is being stored meanwhile, it gets 503 `file_lost`, which a server that's only busy never sends.

## Other rules
- A recipe needs at least one step, and a map can't list a volume or a valve twice, or name a volume that it doesn't list.
- Rejected uploads aren't kept. Other parts of the form, and the files' own names, are ignored, but a form may have only 1,000 parts, and its text fields have to be UTF-8.
- In the list of reviews, a `?from=` that isn't a page's `next` is no error, and may give the first page.
- A step may list a volume in `recovered` twice, which is the same as once.
- If a step can't recover anything for several reasons, its `message` gives the first in README.md's order, and names the first such valve or volume in the map.
- Unknown valves are listed in the order of the steps, and within a step, those in `open`, then `close`, then `pulse`.
- A sheet that the server is too busy to make within 25 s gets 503 `unavailable`.
- A stored file that the disk refuses or fails to read counts as lost, for a sheet. Like every 503, `file_lost` comes with a `retry-after` header, though retrying doesn't help.
- The sheet treats an empty `note` as none.
- A repeat gives its files new ETags, so a download that's resumed across it gets the whole file again.
- Recipes may share a name. A new one doesn't replace an older one, which stays listed.
- One address may upload 600 times in 10 minutes, counting those that are refused, and then gets 429.
- The stored files may take 1 GiB in all, and there may be 50,000 reviews. An upload that would be accepted gets 403 past the first, and 507 past the second or on a full disk. A repeat that's accepted still gets 200, and other uploads still get their verdict.
