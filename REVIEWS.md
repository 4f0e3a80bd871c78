# Reviews

## 2027-01-08, at a28f3bf
Three bugs. None is in the check of a crossing or in the new counts.

### Bugs, worst first
**1. A closed bridge is left off a route if its road has an unusual dash or an invisible character.**
- Input: Mill is on "SR 9" at milepost 10, and a hauler has a permit for SR 9 from 10 to 20. Under "Add a bridge", an engineer adds Culvert at milepost 15, with every limit 0, on the road "SR－9" (a full-width hyphen, U+FF0D).
- Right answer: the permit is suspended, its holder is mailed, and a new application is refused. NOTES.md says "Any dash counts as a hyphen", and that no bridge is ever missed. "SR-9" and "SR—9" do match.
- What it did: the permit stayed "Valid" without Culvert, no mail went out, and a second permit was issued for the same stretch. Nothing told the engineer.
- The dashes U+FE63 and U+2E3A are missed too. So are a soft hyphen (U+00AD), a zero-width space (U+200B) and a direction mark (U+200E), which can come with pasted text and can't be seen.

**2. The list of permits slows with every change of limits, until staff can't open it.**
- Input, on the built server: the sizes of test/counted.py, which are 2,000 bridges of 40 limits and 3,000 open permits, each of 50 axles over one stretch of 200 bridges. An engineer then changes every bridge six times, between `limits(22_000)` and `limits(20_000)` of test/desk.py. Every crossing stays normal.
- Right answer: the list opens in a few seconds, as it did before the changes. README.md gives 1.5 to 3 s for 1,000 such permits, and doesn't say that this grows.
- What it did: `permit_list/find` took 3.4 s at first, and then 10, 14, 22, 24 and 27 s. After the sixth round it got a 504 at 30 s, every time. In Chromium, the engineer's first screen was blank for 30 s, with no menu, and then said "The server can't be reached". The list of bridges still opened in 1.3 s, and a bridge could still be closed.
- Ordinary sizes grow in the same way but stay usable: 0.3 s became 1.4 s, with 13 axles over 100 bridges of 10 limits.

**3. A long truck's axle weights and spacings can't be read on the printed permit.**
- Input: a permit for 30 or 50 axles, 5 ft apart, in Chromium's print layout at a page's width (740 px).
- Right answer: the figures are legible, as they are on a phone. The drawing is the only place where the permit lists them, and they're what a driver has to show.
- What it did: the weights were about 3 pt high with 30 axles and 2 pt with 50, and the spacings smaller still. With 19 axles they were under 5 pt. In a window 1,280 px wide, they were under 5 px with 30 or 50 axles.

### For the owner to decide
I saw each of these. All but the last two follow from rules in NOTES.md.
- **Renaming a road lifts suspensions.** Mill had suspended a permit for SR 9 from 10 to 20. Once that stretch's bridges were moved to "OR 9", the permit was "Valid" with no bridges at all, though Mill still couldn't carry the truck.
- **Another name for a road is another road.** A closed bridge on "SR 09" or "Route 9" isn't on a stretch of SR 9. The engineer's Road field suggests nothing, and doesn't say that a road is new.
- **Single bridges let a hauler skip one.** With Weir barred, a permit for just Mill and Gorge, on either side of it, was issued as "Valid".
- **Shortening a limit can lift a suspension, even with a cut.** A 40 ft bridge allowed 51,999 lb alone. Changed to 19 ft and 51,000 lb, it let a 52,000 lb truck of 19 ft 6 in cross normally.
- **The state can't revoke a permit.** A disabled hauler's permit stayed "Valid", and an engineer couldn't end it.
- **A hauler who is made an engineer can free their own permit,** by raising the bridge that suspended it.
- **Old data can block stretches.** With 201 bridges of unknown milepost on SR 9, even one mile of it was refused.
- **With a full disk, a hauler can't surrender, and an engineer can't add a bridge,** even one that would suspend permits. Closing an existing bridge worked, and its warning was sent.
- **Renaming or renumbering a bridge leaves no record** in its history, though the driver's list goes by its name.

### What I tried, and found nothing else in
- Typing: fractions, separators and units in weights, lengths and mileposts, punctuation in the Road filter, 130 roads, and bad page numbers and ids in the address.
- Two engineers: a draft restored after someone closed the bridge, a row removed or re-lengthened during a cut, and two moves at once. Each was stopped and shown the other's change.
- Repeats and faults: a double click, a lost reply followed by a reload, a draft kept past midnight, signing out with a draft, an offline or hidden tab, a power cut just after a suspension, and a misspelled TZ.
- Mail, through a relay that refused up to 20 haulers with 450, 452, 550 or 552. Another hauler's warnings still went at once.
- Size: the counts took 0.7 s at the largest sizes, however often limits had changed, and 0.4 s at ordinary ones with 150,000 surrendered permits. The preview of new limits took 0.5 to 2 s for each key with 3,000 permits over the bridge. The worst permit that I could make, with 200 stretches over the same 200 restricted bridges, took 17 s to show.
