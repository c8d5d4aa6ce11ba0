# Notes

## Rules that must always hold
1. No step of a stored recipe leaves an open path from the mixture tank or the still to the pump exhaust. In a recipe that the service accepts today, no order of moving or pulsing its steps' valves lets mixture reach the exhaust, however many steps it takes. Only a valid recovery empties a volume, and once its pumping is finished, no order of its step's moves refills a volume that it recovers.
2. In an accepted recipe, the still heater is off at every step before the one that records condensation as complete.
3. A recipe that names a valve that isn't in the map is refused, with all of the unknown names. Otherwise, so is one that recovers a volume that isn't in the map.
4. A step changes only the valves that it mentions. A pulsed valve is closed once its step is done.
5. A rejection names the first faulty step, and its chain's valves can really be open together in that step. For `trapped_mixture`, some order of moves really brings mixture along that chain. A recipe that breaks no rule is accepted.
6. Nothing of a refused upload is kept. An accepted one gets 200 or 201 only once its files are safely stored, even if an earlier copy was lost. The one exception is a repeat on a full disk.
7. A stored review and its two files never change or go missing, whatever is uploaded later, even a recipe with the same name. Operators' downloads and sheets come only from the very bytes that were reviewed.
8. The operators' sheet shows the very state that the review judges, and never an unsafe step. Each of its pages has the refusal that the review's files would get today. It shows just the valves that each step pulses, the volumes that each step recovers, and the step that records condensation.
9. In any store within README.md's limits, and whatever is being uploaded, a sheet is served if the disk has intact copies of its files, even in other reviews. If the disk has none that it can read, and no upload of them is being stored meanwhile, the sheet gets 503 `file_lost`. A server that's too busy to make it within 25 s answers 503 `unavailable` instead, and never `file_lost`.

## Other rules
- Other parts of the form, and the files' own names, are ignored, but a form may have only 1,000 parts, and its text fields have to be UTF-8.
- Unknown valves are listed in the order of the steps, and within a step, those in `open`, then `close`, then `pulse`.
- If a step can't recover anything for several reasons, its `message` gives the first in README.md's order, and names the first such valve or volume in the map.
- In the list of reviews, a `?from=` that isn't a page's `next` is no error, and may give the first page.
- The sheet treats an empty `note` as none.
- Like every 503, `file_lost` comes with a `retry-after` header, though retrying doesn't help.
- A repeat gives its files new ETags, so a download that's resumed across it gets the whole file again.
