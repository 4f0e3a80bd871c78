# Heavy Load Bridge Permits

This is a state's permit desk for heavy trucks, as a web app. Engineers enter how much weight each bridge allows within various lengths. A hauler enters their axles and their route, and at once gets a permit that says whether to cross each bridge normally, slowly or alone. If an engineer later lowers a limit, the permit shows stricter terms or a suspension, with the axles responsible, and its holder gets an email. Admins invite people and give out roles, and any admin can demote or disable another.

## Trying it
You need Stet, and Node 22.15 or later. This starts the desk, which keeps its data in data/ and prints each email instead of sending it.

    ADMIN_EMAIL=admin@example.com ADMIN_PASSWORD=correct-horse-battery stet run

1. **Become an engineer.** Open http://127.0.0.1:8080 and sign in with that address and password. Under People, invite Eve, at eve@example.com, as an Engineer. Open the link that the terminal prints, choose a password, and sign in as Eve.
2. **Add a bridge.** Under Bridges, add Mill, with the number B-1, on SR 9 at milepost 10, and 40 ft long. Remove two of the three rows of limits. In the one that's left, allow axles within 40 ft to weigh 52000 lb normally, 60000 slowly and 70000 alone, and press "Add the bridge".
3. **Get a permit.** In a private window, create an account for Ann, at ann@example.com, with the code that the terminal prints. Press "Apply for a permit", call the load Gravel, and remove axles 4 and 5. Enter 12000 lb, then 20000 lb at 15 ft, and then 20000 lb at 4 ft 6 in. Type Mill in the last field, press Enter to pick it, and press "Get the permit". It's Valid, and says "Cross normally", since the truck weighs exactly 52,000 lb.
4. **Lower the limit.** As Eve, press "Change limits" on Mill's page, and enter 40000, 45000 and 50000. The preview counts one permit as suspended. Give the reason "Cracked girder", and press "Save the limits".
5. **See the suspension.** Ann's permit now says Suspended, with "Axles 1–3: 2,000 lb over". The terminal prints her email, which has your permit's number in place of this one:

       Permit PG8E-H7BZ is suspended.

       The limits of Mill (SR 9, milepost 10) have changed: Cracked girder

       This truck is too heavy for this bridge, even alone.
       Axles 1–3: 52,000 lb in 19 ft 6 in. Crossing alone allows 50,000 lb within 40 ft.

       Check your current terms before you travel:
       http://127.0.0.1:8080/permits/PG8E-H7BZ

A route can also have a stretch of road, such as SR 9 from milepost 5 to 20, and the desk then finds its bridges. NOTES.md has all the rules.

## What's proved
`stet prove --thorough` proves these for every input. A permit is *open* until it's surrendered or its last day ends in the state.

- **Each crossing gets the mildest condition that every run of consecutive axles passes.** The axles responsible are exactly the runs that fail the next milder one.
- **Lowering a limit never makes a crossing milder.** Lowering means cutting a weight, stretching a limit's length or adding a limit, and not shortening or removing one.
- **A permit has exactly the bridges that are on its route now, under their newest limits.** While it's open, it's suspended exactly when one of them bars the truck. It's only called valid when the truck may travel.
- **No permit is issued over a bridge that bars the truck.** An application that keeps the rules in NOTES.md is accepted, unless the server is full or draws a permit number that's taken. The trip is saved as it was sent and never changes, and a surrender is final.
- **Only an engineer adds, moves or changes a bridge,** and its history is never rewritten. Saving new limits or a move reads no permit, however many there are.
- **Only its holder, engineers and admins can see a permit,** and only its holder can change it. No reply to a hauler depends on anyone else's permits, for the calls that src/privacy.stet lists, apart from those two refusals of an application.
- **The counts are exact.** That covers the valid, stricter and suspended permits, each bridge's open and restricted ones, and the preview's four totals. A bridge's page lists exactly the open permits over it that the reader may see, and the driver's list has exactly the restricted bridges of each leg.
- **A change to a bridge marks for a warning exactly the open permits that it makes stricter.** Each step of sending queues that warning for the holder or keeps it waiting. An email's subject gives the permit's status as the email is written.
- **"Add a bridge" offers first a bridge with the number that was typed,** or else one with that name, if there's one that hasn't been picked.

The proofs start at a call's arguments and stop at its result or the mail queue, so they don't cover the page. They assume that there's room to save and that a call finishes. They don't cover rows that another release saved, and they trust Stet's libraries to say who is calling and to store the rows.

## What's only tested
`stet test --thorough --scripts` runs the tests, and also needs Chromium and Python 3.9 or later. Without `--thorough` the scripts get a slower build, and miss their time limits. The two scripts in slow/ have to be run by hand.

- The tests check that the forms send what was typed, and that the screens and emails show the server's answers.
- They check which spellings are the same road. A bridge whose road isn't matched is left off that road's stretches, and so out of their terms, counts and warnings.
- They check a permit's history and what's unread, the order of the driver's list, which 50 permits the preview lists, and the lists' searching, sorting and paging.
- They check that a warning isn't lost on its way to the hauler, even after a crash, an outage or a refusal, and that one hauler's mail doesn't hold up another's.
- They check accounts, races, lost replies, data from earlier releases, and how long calls take with thousands of the largest permits.
- Two rules aren't proved, but are also checked at each save: only an admin sets someone else's name, and no two bridges share a number.

src/desk_model.tests also plays generated days at the desk, and compares the server with a plain model.

## Limits
- **Roads are matched by their spelling.** Capitals, spaces and full stops are left out, with whatever Unicode calls a dash or default-ignorable (invisible), and nothing more is guessed. So "SR 09" and "Route 9" are other roads than "SR 9", and their bridges aren't on its stretches, while "CR 1-1" is the same road as "CR 11".
- **Renaming a road takes its bridges off saved stretches.** A permit for a stretch of SR 9 loses each bridge that's moved to "OR 9". That can lift a suspension, though the bridge still can't carry the truck.
- **Renaming a bridge leaves no record.** Its history has neither a new name nor a new number, though the driver's list goes by its name.
- **A disabled admin's invitations still work,** even one that makes another admin. So when you disable an admin, look under People for invitations to withdraw.
- **The list of permits slows as changes of limits pile up,** since it rechecks every open permit. With 3,000 of the largest permits it took 3 s, and ran out of time once every bridge had been changed six times. With 13 axles over 100 bridges, 0.3 s became 1.4 s.
- **A long truck's figures print small.** On a printed permit, the weights and spacings are under 5 pt with 19 axles, and about 2 pt with 50.
- **Haulers share the relay and the server's memory.** Eight emails are tried at once, each for up to a minute, so a relay that hangs on eight haulers' addresses at once can delay the rest by a minute or two. Each time that it refuses our login or asks for one, even for just one address, all mail rests for a minute. Warnings also stop being queued if unsent mail uses up the memory, which took some 70,000 permits' worth on a full server of 128 MB.

## Reading the code
The server is in src/, the page is in site/src/, and both use share/. `stet run --watch` rebuilds them as you edit, and serves the desk on port 8081.

- share/crossing_rules.stet states the rules for a crossing, and share/crossing.stet keeps them. share/route.stet says which bridges a leg has.
- src/state.stet has the data, and src/access.stet says who may do what.
- A permit's terms are never saved. src/terms.stet works them out whenever it's read.
- src/bridge_changes.stet saves a change to a bridge, src/rechecks.stet finds whom to warn, and src/warnings.stet mails them.
- site/src/asking.stet explains how the page asks the server, and src/helpers.tests has what the scenes share.

A function whose name begins with `spec_` is the claims' own version of something that the code works out. Never merge the two, or one slip would change both.

The page uses Stet's own parts, but leaves two that might have fitted. Axles and limits are entered in form fields and not in data_table's grid, since a whole table is checked and saved at once. A route is a sortable list with comboboxes and not a MultiSelect, since its order matters.

## Putting it online
Stet's pages are experimental.

Take a backup before you deploy this over an earlier release, since that one may not open this one's data. If it took a name with an unusual dash or an invisible character for another road, the upgrade can put a bridge on a saved permit's stretch. It mails nobody about that, so look through the suspended and stricter permits afterward.

For a hosting service, run `stet release --verify --target x86_64-linux-gnu` and then `stet deploy docker`, which adds a Dockerfile and out/backup. Ship everything in out/, and give it these settings. `stet doc DEPLOY BACKUPS` has the rest.
- HOST=0.0.0.0 serves other machines, and PORT is 8080 by default. HOSTS lists the names that people call it by, separated by commas, such as notes.example.com or a router's nas.lan or nas.fritz.box. The server refuses any other, apart from an address or a local name such as localhost.
- STET_BEHIND_PROXY=https says that a proxy in front of it handles TLS. With no proxy, as on a local network, set it to `none`. Passwords and cookies then travel unencrypted.
- DATA is the folder that it saves in, which has to be on a disk that lasts. After the first start, set DATA_THERE=1, so that it won't start empty if that disk is missing. Back it up with `out/backup --from FOLDER --to NEW_FOLDER`, and never with cp.
- STET_MEMORY, such as 4G, is the memory that it may use, which is otherwise the machine's or the container's. Once its data takes 60% of that, it issues no more permits, so that limits can still be changed.
- TZ is the state's time zone, such as America/Chicago, which decides when a permit's days begin and end.
- ADMIN_EMAIL and ADMIN_PASSWORD add an admin. Use an address that's yours, since its mail can reset the password. If no admin can sign in, a new address adds another.
- SMTP is the mail relay's HOST:PORT, and SMTP_LOGIN is user:password@HOST if it needs a login. MAIL_FROM is the sender's address, and SITE_URL is where a mail's links lead.
