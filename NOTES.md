# Notes

## Rules that always hold
Who may do what:
- A visitor sees nothing but the sign-in screens. Anyone can join, under any name and with nobody's approval, and is then a hauler.
- Everyone who is signed in can read every bridge, its limits and their history.
- Only an engineer can add a bridge, move one or change its limits.
- Only an admin can invite people, give roles or disable an account. An admin isn't an engineer.
- Only a hauler can apply for a permit, and only in their own name.
- A hauler's lists and counts have only their own permits, and they can't tell whether anyone else has one. Engineers and admins see and count them all.
- Only its holder can surrender a permit, or confirm that they've read its changes. The state can't revoke one, and disabling an account leaves its permits valid and its warnings on.

Crossings:
- Each crossing gets the mildest condition that every run of consecutive axles passes, and one axle is a run too. From the mildest, the conditions are normal, slow and alone, and crossing alone includes crossing slowly.
- A run is held to every limit whose length it fits within, measured from its first axle to its last. Exactly that length is within it, and exactly that weight passes. Nothing limits a run that's longer than every listed length.
- A bridge's longest limit covers all of it, so no run that fits on the bridge goes without a limit.
- A limit for crossing slowly is never below the normal one, and one for crossing alone is never below that.
- Weights are whole pounds, lengths are whole inches, and mileposts have up to two decimals. Anything finer is refused, and never rounded.
- Whenever a crossing isn't normal, the permit names the axles responsible.

Permits:
- Every permit, list, count and preview goes by today's date in the state, and by exactly the bridges on a permit's legs, where they are now and under their current limits. That includes a permit that has expired or been surrendered.
- Lowering a limit never loosens a permit. Shortening a limit's length isn't a lowering, even if its weight is cut too.
- No permit is issued over a bridge that the truck can't cross. A permit is suspended for as long as its route has such a bridge, so raising a limit or moving the bridge away lifts the suspension at once.
- A permit is only called valid when the truck may travel on it: from its first day to its last, unless it's suspended or surrendered.
- An issued permit's truck, legs and dates never change, and a surrendered one never comes back.
- A change of limits, a new bridge or a move never passes for one that came before a permit, and nobody can confirm reading it in advance.

Bridges:
- No number of permits can keep an engineer from finding a bridge, changing its limits or moving it. The first press saves, whether the permits have come, are still coming or fail to come.
- No two bridges have the same structure number, however it's capitalized, and every bridge can be picked by its number.
- No bridge or permit is ever removed or archived. Every change of limits and every move needs a reason, and stays on record under the engineer who made it.

Mail:
- Whoever holds an open permit that a lowered limit, a new bridge or a move makes stricter is warned, and no warning is lost.
- No hauler's waiting mail holds up another's, with the three exceptions in README.md's limits: a relay that hangs on eight or more haulers' addresses at once, a relay that refuses our login or asks for one, and unsent mail that uses up the server's memory.
- An email gives the whole permit's status as it is when the email is sent.

## Other rules
People:
- A hauler who is made an engineer keeps their permits, and can change the bridges under them. An admin can invite a second address of their own as an engineer.

Bridges and their limits:
- A bridge has up to 40 limits, one for each length. A longer one may allow less than a shorter one, and limits of zero close the bridge.
- A length has to be typed with its unit, unless it's 0, so that feet are never taken for inches. A full stop may follow "ft" or "in". One that can't be read is refused in one sentence, which gives "4 ft 6 in" and "54 in" as examples.
- A bridge may have a milepost, from 0 to 999.99, which is shown wherever its road is. A bridge that has none is marked "milepost unknown", or "Unknown" in the list's Milepost column.
- Any change to a bridge's road or milepost is a move, even clearing the milepost or respelling "SR9" as "SR 9". A move doesn't count as the time that its limits last changed.
- The preview of new limits counts each open permit by its crossing of that bridge, even if another bridge has suspended it. It lists the 50 worst affected, with the suspended first, then the stricter and then the milder, and says how many more there are.

Applying:
- A truck has 2 to 50 axles, each of 1 to 200,000 lb, and from 1 in to 300 ft apart.
- A permit's first day can't have passed, and its last is at most 365 days away.
- A hauler can have up to 1,000 permits that are open or less than a day old.
- A route is up to 200 legs, in order, with 1 to 200 different bridges in all. A leg is a single bridge or a stretch, which is a road from one milepost to a different one, in either direction. A stretch may be empty or repeated, but a single bridge can't be picked twice.
- Roads are suggested as the hauler types, and one that no bridge is on now is refused.
- A stretch has every bridge of its road between its ends, both included, in the order of travel, and a hauler can't drop one. Ties go alphabetically by structure number, whatever its capitals and in either direction.
- A bridge with no milepost is on every stretch of its road, and comes first. So on a road that has over 200 of them, bridges can only be picked singly.
- "Add a bridge" offers first the bridge whose number is exactly what was typed, then those whose name is, ignoring capitals and spaces at either end. Those that have every word follow, oldest first. It shows up to 20, and says if more match.
- A bridge that has been picked isn't offered again, and Enter adds the first one that is offered. So with Creek 7 on the route, "Creek 7" and Enter adds Creek 107.
- An application isn't sent while "Add a bridge" holds anything but spaces, or while a stretch is unfinished. The hauler is told what to correct, and keeps all that they entered. The check as they type gives no verdict while a stretch is unfinished.

A permit's terms:
- A bridge that several legs meet has one crossing, where it's first met. Its terms are the same in both directions.
- A bridge that's added or moved onto a stretch joins the permit at once, even beyond 200, and one that's moved away leaves unless another leg has it. Being left with no bridges doesn't end a permit.
- While a bridge is off a permit's route, or doesn't exist yet, its crossing counts as normal. So joining or leaving is a change of terms like any other, and says which it was. A bridge that the truck crosses normally joins and leaves quietly.
- A permit shows "Stricter terms" while any crossing is stricter than it has been at some time since the permit was issued.
- Before its first day a permit says "Not yet valid", "Stricter terms, not yet valid" or "Suspended". The list of permits doesn't count it as valid then, but does count and filter the second of those under "Stricter terms".
- A change to a permit's terms is unread until its holder confirms it, or the permit ends. It's in force either way.
- Above its cards, on screen and in print, a permit lists its legs. Under each is the milepost, name and condition of every bridge of that leg that isn't crossed normally, even if an earlier leg met it.
- Slowly means "at a crawl". A permit gives no speed.
- On a phone, a truck's drawing shows every weight and spacing legibly, with no scrolling sideways.

Emails:
- A crossing that gets stricter is mailed within a minute, though a hauler's own emails go one at a time. One that gets milder isn't mailed.
- Warnings that are waiting for the same permit go as one email, and a crossing that gets stricter after that was written gets another.
- An email lists all the crossings that are stricter when it's sent, with the strictest first. It's dropped if by then there are none, or the permit has ended.
- An email that the relay doesn't take is tried again at least every ten minutes, and at once if its permit gets stricter again.

Lists:
- On the list of bridges, Open permits counts each permit that has the bridge on its route once, singly or by a stretch, even if it's suspended or not yet valid. Restricted counts those of them that can't cross this bridge normally, whatever other bridges do to them.
- Both counts show "…" until they've come and 0 where there are none, and sort as numbers. A hauler is told that the counts are only of their own permits.
- The list of bridges opens sorted by name, within about a second with 2,000 bridges and 3,000 open permits. Its search box ignores the counts and takes words as they're spelled, while its Road filter takes every spelling of a road.
- A search of the permits uses only its first 1,000 bytes.
