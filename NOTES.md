# Notes

## Open questions
- **What should Enter do when the bridge that's named exactly has been picked already?** It isn't offered twice, so with Creek 7 on the route, "Creek 7" and Enter adds Creek 107. The alternative is to show it first but disabled, so that Enter adds nothing.

## Rules that always hold
Who may do what:
- A visitor sees nothing but the sign-in screens. Anyone can join, under any name and with nobody's approval, and is then a hauler.
- Everyone who is signed in can read every bridge, its limits and their history.
- Only an engineer can add a bridge, move one or change its limits. An admin isn't an engineer, but gives out roles and can read everything.
- Only a hauler can apply for a permit, and only in their own name.
- A hauler sees only their own permits, and can't tell whether anyone else has one. Engineers and admins see them all.
- A hauler's list of bridges counts only their own permits.
- Only its holder can surrender a permit, or confirm that they've read its changes. The state can't revoke one, and disabling an account leaves its permits valid and its warnings on.
- Only an admin can invite people, give roles or disable an account.

Crossings:
- Each crossing gets the mildest condition that every run of consecutive axles passes. One axle is a run too. The order is normal, slow, alone, and crossing alone includes crossing slowly.
- A run is held to every limit whose length it fits within, measured from its first axle to its last. Exactly that length is within it, and exactly that weight passes.
- Weights are whole pounds and lengths are whole inches. A fraction is refused, and never rounded.
- Whenever a crossing isn't normal, the permit names the axles responsible.
- No run of axles that fits on a bridge goes without a limit, since a bridge's longest limit has to cover all of it. Nothing limits a run that's longer than every listed length, though each shorter run inside it is checked.
- A limit for crossing slowly is never below the normal one, and one for crossing alone is never below that.

Permits:
- A permit is always checked against exactly the bridges on its legs, where they are now and under their current limits. None is ever missed.
- Lowering a limit never loosens a permit. Shortening a limit's length isn't a lowering, even if its weight is cut too, and the preview counts the permits that it frees as milder.
- No number of permits can keep a change of limits or a move from being saved. On the page the first press saves it, whether the permits have come, are still coming or fail to come.
- Every bridge can be picked by its number.
- Whoever holds an open permit that a lowered limit, a new bridge or a move makes stricter is warned. No warning is lost, and no hauler's waiting mail holds up another's.
- No permit is issued over a bridge that the truck can't cross. A permit is suspended for as long as its route has such a bridge, so raising a limit or moving the bridge away lifts the suspension at once.
- A permit is only called valid when the truck may travel on it: from its first day to its last, unless it's suspended or surrendered.
- An email gives the whole permit's status as it is when the email is sent.
- An issued permit's truck, legs and dates never change, and a surrendered one never comes back.
- A change of limits, a new bridge or a move never passes for one that came before a permit, and nobody can confirm reading it in advance.
- The counts on the list of bridges go by today's date in the state, and by where each bridge is now and its current limits. No permit is counted twice at one bridge, and Restricted is never more than Open permits.
- No bridge or permit is ever removed or archived. Every change of limits and every move stays on record, under the engineer who made it.

## Other rules
Where a bridge is:
- A bridge may have a milepost, from 0 to 999.99. More than two decimals are refused, and never rounded. It's shown wherever the bridge's road is, and a bridge that has none is marked "milepost unknown", or "Unknown" in the list's Milepost column.
- Road names match regardless of capitals, spaces, hyphens and full stops. Whatever Unicode calls a dash counts as a hyphen, and whatever it calls default-ignorable is left out. That goes for saved bridges and permits too, though no email is sent for a match that an upgrade finds. The search box on the list of bridges still goes by the words as they're spelled, but its Road filter doesn't.
- Changing a bridge's road or milepost is a move, and so is clearing its milepost. So is respelling its road, as from "SR9" to "SR 9", though that changes no permit. A move doesn't count as the time that its limits last changed.
- A change of limits or a move needs a reason, which everyone who is signed in can read.

Routes:
- A route is up to 200 legs, in order. A leg is a single bridge or a stretch, which is a road from one milepost to a different one, in either direction. Roads are suggested as the hauler types, and one that no bridge is on now is refused.
- "Add a bridge" offers first the bridge whose number is exactly what was typed, then those whose name is, ignoring capitals and spaces at either end. Those that have every word follow, oldest first. It shows up to 20, says if more match, and leaves out any that have been picked already.
- A stretch has every bridge of its road between its ends, both included, in the order of travel, and a hauler can't drop one. A bridge with no milepost is on every stretch of its road, and comes first. Ties go alphabetically by structure number, whatever its capitals and in either direction.
- A road that has over 200 bridges with no milepost takes no stretches until engineers have given enough of them mileposts. Haulers can still pick its bridges singly.
- While "Add a bridge" holds anything but spaces, the application isn't sent. The hauler is told to pick the bridge or clear the field, and keeps all that they entered.
- An application can't be sent while a stretch is unfinished, and the check as you type gives no verdict meanwhile.
- A stretch may be empty or repeated, but an application needs 1 to 200 different bridges in all, and can't pick the same single bridge twice.
- A bridge that several legs meet has one crossing, where it's first met. Its terms are the same in both directions.
- A permit's stretches have the bridges that lie on them now. One that's added or moved there joins at once, even beyond 200, and one that's moved away leaves unless another leg has it. Being left with no bridges doesn't end a permit.
- While a bridge is off a permit's route, or doesn't exist yet, its crossing counts as normal. So joining or leaving is a change of terms like any other, and says which it was. A bridge that the truck crosses normally joins and leaves quietly.
- A bridge's list of open permits, and the preview of its new limits, include those that reach it by a stretch.
- Above its cards, on screen and in print, a permit lists its legs. Under each is the milepost, name and condition of every bridge of that leg that isn't crossed normally, even if an earlier leg met it.

The list of bridges:
- Open permits counts the permits that have the bridge on their route, singly or by a stretch. That includes those that are suspended or not yet valid, and not those that have expired or been surrendered.
- Restricted counts those of them that have to cross this bridge slowly or alone, or can't cross it, whatever other bridges do to them.
- Engineers and admins get counts of everyone's permits. A hauler is told that theirs are only of their own.
- Both counts show 0 where there are none, sort as numbers, and are ignored by the search box. The list opens sorted by name.
- With 2,000 bridges and 3,000 open permits, it opens within about a second. The bridges don't wait for their counts, which show as "…" until they've come, so no number of permits can keep an engineer from finding one.

The rest:
- A hauler can have up to 1,000 permits that are open or less than a day old.
- A hauler who is made an engineer keeps their permits, and can change the bridges under them. An admin can invite a second address of their own as an engineer. Nobody has to approve either.
- Slowly means "at a crawl". A permit gives no speed.
- A permit has a first and a last day. The first can't have passed, and the last is at most 365 days away. Before its first day it says "Not yet valid" or "Stricter terms, not yet valid", and the list doesn't count it as valid. It can be suspended then too.
- A permit shows "Stricter terms" while any crossing is stricter than it has been at some time since the permit was issued. The list's count and filter of that name include permits that aren't valid yet.
- A change to a permit's terms is unread until its holder confirms it, or the permit ends. It's in force either way.
- An email goes out when an open permit's crossing gets stricter, and not when one gets milder. It goes within a minute, however much of another hauler's mail is waiting, though a hauler's own emails go one at a time. Warnings that are waiting for the same permit go as one email, and a crossing that gets stricter after that was written gets another. An email lists all the crossings that are stricter when it's sent, with the strictest first. It's dropped if by then there are none, or the permit has ended. Until then, one that the relay doesn't take is tried again at least every ten minutes, and at once if its permit gets stricter again.
- A permit that has expired or been surrendered still shows the bridges that are on its legs now, under their current limits.
- A search of the permits uses only its first 1,000 bytes.
- A truck has 2 to 50 axles, each of 1 to 200,000 lb, and from 1 in to 300 ft apart. On a phone, its drawing shows every weight and spacing legibly, with no scrolling sideways.
- A length has to be typed with its unit, unless it's 0, so that feet are never taken for inches. A full stop may follow "ft" or "in". One that can't be read is refused in one sentence, which gives "4 ft 6 in" and "54 in" as examples.
- A bridge has up to 40 limits, one for each length. A longer one may allow less than a shorter one, and then holds the shorter runs too. Limits of zero close the bridge.
- The preview of new limits counts each permit by its crossing of that bridge, even if another bridge has suspended it. Its four totals are exact. It lists the 50 worst affected, with the suspended first, then the stricter and then the milder, and says how many more there are.
- No two bridges have the same structure number, however it's capitalized.
