# Reviews

## 2027-01-08, at a28f3bf
Three bugs. None is in the check of a crossing or in the new counts.

### Bugs, worst first
**1. A closed bridge is left off a route if its road has an unusual dash or an invisible character.**
- Input: Mill is on "SR 9" at milepost 10, and a hauler has a permit for SR 9 from 10 to 20. Under "Add a bridge", an engineer adds Culvert at milepost 15, with every limit 0, on the road "SR－9" (a full-width hyphen, U+FF0D).
- Right answer: the permit is suspended, its holder is mailed, and a new application is refused. NOTES.md says "Any dash counts as a hyphen", and that no bridge is ever missed. "SR-9" and "SR—9" do match.
- What it did: the permit stayed "Valid" without Culvert, no mail went out, and a second permit was issued for the same stretch. Nothing told the engineer.
- The dashes U+FE63 and U+2E3A are missed too. So are a soft hyphen (U+00AD), a zero-width space (U+200B) and a direction mark (U+200E), which can come with pasted text and can't be seen.

**2. The list of permits slows with every change of limits, until staff can't open it.**
- Input, on the built server: the sizes of test/counted.py, which are 2,000 bridges of 40 limits and 3,000 open permits, each of 50 axles over one stretch of 200 bridges. An engineer then changes every bridge six times, between `limits(22_000)` and `limits(20_000)` of test/desk.py. Every crossing stays normal.
- Right answer: the list opens in a few seconds, as it did before the changes. README.md gives 1.5 to 3 s for 1,000 such permits, and doesn't say that this grows.
- What it did: `permit_list/find` took 3.4 s at first, and then 10, 14, 22, 24 and 27 s. After the sixth round it got a 504 at 30 s, every time. In Chromium, the engineer's first screen was blank for 30 s, with no menu, and then said "The server can't be reached". The list of bridges still opened in 1.3 s, and a bridge could still be closed.
- Ordinary sizes grow in the same way but stay usable: 0.3 s became 1.4 s, with 13 axles over 100 bridges of 10 limits.

**3. A long truck's axle weights and spacings can't be read on the printed permit.**
- Input: a permit for 30 or 50 axles, 5 ft apart, in Chromium's print layout at a page's width (740 px).
- Right answer: the figures are legible, as they are on a phone. The drawing is the only place where the permit lists them, and they're what a driver has to show.
- What it did: the weights were about 3 pt high with 30 axles and 2 pt with 50, and the spacings smaller still. With 19 axles they were under 5 pt. In a window 1,280 px wide, they were under 5 px with 30 or 50 axles.

### For the owner to decide
I saw each of these. All but the last two follow from rules in NOTES.md.
- **Renaming a road lifts suspensions.** Mill had suspended a permit for SR 9 from 10 to 20. Once that stretch's bridges were moved to "OR 9", the permit was "Valid" with no bridges at all, though Mill still couldn't carry the truck.
- **Another name for a road is another road.** A closed bridge on "SR 09" or "Route 9" isn't on a stretch of SR 9. The engineer's Road field suggests nothing, and doesn't say that a road is new.
- **Single bridges let a hauler skip one.** With Weir barred, a permit for just Mill and Gorge, on either side of it, was issued as "Valid".
- **Shortening a limit can lift a suspension, even with a cut.** A 40 ft bridge allowed 51,999 lb alone. Changed to 19 ft and 51,000 lb, it let a 52,000 lb truck of 19 ft 6 in cross normally.
- **The state can't revoke a permit.** A disabled hauler's permit stayed "Valid", and an engineer couldn't end it.
- **A hauler who is made an engineer can free their own permit,** by raising the bridge that suspended it.
- **Old data can block stretches.** With 201 bridges of unknown milepost on SR 9, even one mile of it was refused.
- **With a full disk, a hauler can't surrender, and an engineer can't add a bridge,** even one that would suspend permits. Closing an existing bridge worked, and its warning was sent.
- **Renaming or renumbering a bridge leaves no record** in its history, though the driver's list goes by its name.

### What I tried, and found nothing else in
- Typing: fractions, separators and units in weights, lengths and mileposts, punctuation in the Road filter, 130 roads, and bad page numbers and ids in the address.
- Two engineers: a draft restored after someone closed the bridge, a row removed or re-lengthened during a cut, and two moves at once. Each was stopped and shown the other's change.
- Repeats and faults: a double click, a lost reply followed by a reload, a draft kept past midnight, signing out with a draft, an offline or hidden tab, a power cut just after a suspension, and a misspelled TZ.
- Mail, through a relay that refused up to 20 haulers with 450, 452, 550 or 552. Another hauler's warnings still went at once.
- Size: the counts took 0.7 s at the largest sizes, however often limits had changed, and 0.4 s at ordinary ones with 150,000 surrendered permits. The preview of new limits took 0.5 to 2 s for each key with 3,000 permits over the bridge. The worst permit that I could make, with 200 stretches over the same 200 restricted bridges, took 17 s to show.

## 2027-01-08, second review, at bd116e9
Three more bugs, all on the built server. I looked where the review above didn't, and didn't try its three again. "The truck", N, S and X are those of TICKET.md's cases.

### Bugs, worst first
**1. One hauler's unsent mail stops other haulers from being told that their permits are suspended.**
- Input: SR 9 has 100 bridges and US 30 has Ford, all with limits N. A fleet has its 1,000 permits for the truck, each over all of SR 9 and Ford, and the relay refuses the fleet's address with 550. Five other haulers each have a permit over Ford alone. An engineer cuts each bridge of SR 9 to S, and then closes Ford.
- Right answer: the five are mailed at once, since the relay takes their mail. NOTES.md says that whoever holds an open permit that a lowered limit makes stricter is warned.
- What it did: their permits were suspended, but none of the five had a mail 14 minutes later, when I stopped. A restart didn't help, and nor did disabling the fleet's account. Only the server's log showed anything, with "jobs: due is stuck at row …: too many jobs are waiting in warnings". Closing a bridge that the fleet doesn't cross was still mailed.
- With 99 bridges on SR 9, all five were mailed within 10 s.
- It doesn't need a bad address. With 120 bridges, and a relay that took every mail in 0.2 s, none of the five had a mail after 8 minutes.

**2. The page won't save new limits or a move until it has listed the permits over that bridge.**
- Input, in Chromium: 2,000 bridges of 40 limits, and 3,000 open permits of 50 axles over one stretch of 200 bridges. An engineer opens "Change limits" for one of those, presses "Cut all to zero", types a reason and presses "Save the limits".
- Right answer: the bridge is closed. NOTES.md says "No number of permits can keep a change of limits or a move from being saved."
- What it did: nothing was saved, and the form said "This form hasn't finished loading. Please try again." It did so for as long as the preview said "Finding the permits over this bridge…". Under "Edit details", a move and a new name were refused in the same way.
- Pressing again every few seconds, I closed the bridge after 14 s. That took 28 s with 15,000 permits of 13 axles, much of it with the page frozen while it drew the preview. With 36,000 of 50 axles, nine presses were refused over 30 s, and the tenth saved after the browser asked for a confirmation. A press that's refused is never sent later.

**3. A bridge can't be picked by its own name or number if 20 earlier ones contain them, and Enter adds another.**
- Input: SR 9 has 300 bridges, named "Creek 100" to "Creek 399" and numbered 100 to 399. "Creek 7", numbered 7, is added last, with limits X. A hauler types "Creek 7" in "Add a bridge", and presses Enter.
- Right answer: Creek 7 is offered, since that's exactly its name, and the route is then refused for the truck. The field says that a bridge can be added "by its name, number or road".
- What it did: it offered 20 others, with no sign that there were more. Enter added Creek 107, and the permit was issued as "Valid". "7", "7 SR 9" and "Creek 7 SR 9" didn't find it either.

### For the owner to decide
I saw each of these.
- **A bridge that's typed but not picked is left off.** With "Creek 399" still in "Add a bridge", the permit was issued without it, and nothing said so. An unfinished stretch does stop an application.
- **Two roads can count as one.** "CR 1-1" and "CR 11" match, so a stretch of the first was refused for a bridge on the second, and only the first was suggested.
- **A suspension's mail waits among repeats.** Cutting 30 bridges under one hauler's 50 permits queues 1,500 mails, which are nearly all copies. At 0.2 s each, the suspension of another of their permits came after 57 s, and about 300 of those.
- **Unsent mail can stop all applications.** With STET_MEMORY=128M and the relay down, cutting 200 bridges under 10,000 permits filled the server, and a new application got a 507. Closing and moving a bridge still worked.
- **An ended permit doesn't keep the terms that it was used under.** After a later cut, a surrendered permit said "Do not cross" for a bridge that it had crossed normally for all its life.
- **Disabling an admin leaves their invitations open.** One that they had sent to a second address was accepted afterward, as an admin.
- **Staff tabs that are left open keep the server busy.** With 3,000 permits of 13 axles over 100 bridges, 12 idle lists of permits used 4 cores, and 24 used 7. The list of bridges then took 1 to 1.5 s, up from 0.6 s.
- **On a phone, some figures are cut off.** At 360 px, "Change limits" shows 120000 as "120…" and 12 ft 6 in as "12 ft…". A name with a 50-letter word makes a permit scroll sideways.

### What I tried, and found nothing else in
- Accounts: joining with an address that's invited or taken, inviting one that's taken, withdrawing a used account, and two admins demoting each other at once. Demoting an engineer or disabling a hauler cleared their open screen within 4 s.
- The page: weights in four locales, dates in a far time zone, removing axles around a mistyped one, drafts for two bridges, sorting each column of both lists of permits, "All runs", and printing to PDF from dark mode.
- Mail: a SITE_URL with a final slash, and names and reasons with accents, markup, line breaks and lone full stops.
- The store: a permit's open tab caught up after a restart. A second server on the same data, and a journal that was cut short, were each refused with a clear message.
