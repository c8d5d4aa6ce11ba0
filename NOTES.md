# Notes

## Open questions for the owner
- **Should people sign in?** SPEC.md names engineers and operators, but no accounts. There are none, so anyone who can reach the service can upload and read. Nobody can change or remove an accepted review. So one stranger can fill the 1 GiB for good, with 537 padded uploads, which is within the rate limit. No new recipe is then stored until the quota is raised in the code. The alternative is accounts, with a quota each, or a way to withdraw a review.
- **Should the service hold the plant's true valve map?** A recipe is judged against whatever map comes with it, and example/leaky.json is accepted if its map has V4 in the wrong place. A review doesn't say whether its map is current, so operators have to check. The alternative is to accept only maps that the owner has approved.
- **Should mixture that's trapped between valves count?** A recipe can fill a line from the tank, close the tank, and then open that line to the exhaust. That loses a lineful, but no step leaves an open path from the tank or the still, so it's accepted, as SPEC.md's rule says. In the example plant, that's: open V1 and V5, close V1, open V4. The alternative is to track which volumes have held mixture, and a recipe would then need a way to say that a line was emptied.
- **Does a cooldown always begin with every valve closed and the heater off?** The review assumes so. A recipe for a plant that starts otherwise has to set that up in its first step, by closing every valve and switching the heater off. Nothing requires that, so a recipe that only opens V4 is accepted, and vents the still if V3 was left open.
- **Should a repeat get 200 on a full disk?** It does, since its review exists. But it can't be stored afresh then, so if the disk has also lost one of its files, operators still can't get that file. The alternative is 507 for every repeat on a full disk.

## Rules that must always hold
1. No step of an accepted recipe leaves an open path from the mixture tank or the still to the pump exhaust. In a recipe that the service accepts today, no order of moving a step's valves opens one either.
2. In an accepted recipe, the still heater is off at every step before the one that records condensation as complete.
3. A recipe that names a valve that isn't in the map is refused, with all of the unknown names.
4. A step changes only the valves that it mentions.
5. A rejection names the first unsafe step, and a chain whose valves can really be open together in that step. A recipe that's safe in every order is never rejected.
6. Only accepted recipes are stored, and operators get the very recipe and valve map that were reviewed, which never change or go missing. Whatever is uploaded later, every field of a stored review and both of its files stay as they were, even if it would now be rejected.
7. An upload gets 200 or 201 only once its files are safely stored, even if an earlier copy was lost. The one exception is a repeat on a full disk.

## Other rules
- A recipe needs at least one step, and a map can't list a volume or a valve twice, or name a volume that it doesn't list.
- Rejected uploads aren't kept. Other parts of the form, and the files' own names, are ignored, but a form may have only 1,000 parts, and its text fields have to be UTF-8.
- A `?from=` that isn't a page's `next` is no error, and may give the first page.
- Recipes may share a name. A new one doesn't replace an older one, which stays listed.
- One address may upload 600 times in 10 minutes, counting those that are refused, and then gets 429.
- The stored files may take 1 GiB in all, and there may be 50,000 reviews. An upload that would be accepted gets 403 past the first, and 507 past the second or on a full disk. Files that are already stored still get 200, and other uploads still get their verdict.
