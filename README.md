# Heavy Load Bridge Permits

A permit desk that checks a heavy truck's axles against every bridge on its route.

- **Haulers** enter their axles and their route, as stretches of road or single bridges. They see how each bridge must be crossed as they type, and get a permit at once, with a short list for the driver. If a limit is lowered or a weaker bridge joins the route, the permit shows stricter terms or a suspension, with the axles responsible, and its holder gets an email.
- **Engineers** set each bridge's road, milepost and limits, see what new limits would do to open permits before they save them, and see who hasn't yet read their new terms. The list of bridges shows how many open permits cross each one, and how many of those are restricted there.
- **Admins** invite people and give out roles. Any admin can demote or disable another.

## Starting it

    ADMIN_EMAIL=you@example.com ADMIN_PASSWORD=… stet run --watch

Open http://127.0.0.1:8081, sign in, and invite an engineer under People. The engineer adds bridges, and haulers join by themselves. `stet run` prints each email instead of sending it. It needs Node 22.15 or later, as the tests do.

    stet prove --thorough
    stet test --thorough --scripts    # also needs Chromium and Python 3.9 or later

## What's proved
Crossings:
- Each crossing gets the mildest condition that every run of consecutive axles passes.
- Lowering a limit never makes a crossing milder. Lowering means cutting a weight, stretching a limit's length or adding a limit, and not shortening or removing one. Cutting all by a percentage is a lowering, and rounds down.
- A truck is barred if axles that fit on the bridge outweigh every figure in its table, and crosses normally if all of it is within every figure.
- A crossing that isn't normal always has axles responsible. They're exactly the runs that fail the next milder condition, once each, with the furthest over first. Each has its true weight and length, and the figures of the tightest limit that it breaks.

What the server answers:
- A permit has its saved trip, and one crossing for each bridge that's on its legs now, under that bridge's newest limits. It has no others, and they're in the order of travel.
- For each leg, the driver's list has exactly that leg's bridges that aren't crossed normally. Their order is only tested.
- While a hauler types, the page is sent exactly their route's bridges, under their newest limits, or else a refusal if that route can't be used.
- By itself or in a list, a permit has the status that NOTES.md gives it. Until it ends, it's suspended exactly when a bridge on its route bars it. It's plain "Valid" or "Stricter terms" exactly when the truck may travel, by the state's date.
- Lists and counts cover only the permits that the reader may see, so a hauler's cover only their own.
- The counts of valid, stricter and suspended permits are exact. That the list under them leaves no permit out is only tested.
- A bridge's page lists exactly the open permits that cross it, singly or by a stretch. A permit is open until it's surrendered or its last day ends in the state.
- On the list of bridges, Open permits counts each of those once. Restricted is exactly how many of them can't cross that bridge normally under its newest limits, and is never the larger number.
- An engineer, and nobody else, gets a preview of any bridge's new limits. Its four totals are exact, for the limits that the page sent, and it lists at most 50 permits. Which 50, and what it says of each, is only tested.
- If the text in "Add a bridge" is the number of a bridge that hasn't been picked, a bridge with that number is offered first. If it's the name of one, the first has that number or that name. Both ignore capitals and spaces at either end. The rest of the list is only tested.

Who sees what:
- A permit is given to its holder, engineers and admins, and refused to anyone else. Any query or mutation, even a new one, can only look inside a permit through the function that makes that test.
- No reply to a hauler about permits or bridges depends on anyone else's permits, even in a count, an order or a refusal. The exception is an application, which is refused if the server is full or draws a permit number that's taken. This covers the calls that src/privacy.stet lists, and says nothing of how long they take.

What's saved:
- A hauler's application is accepted exactly when its truck, legs and dates are allowed, a bridge is on each of its roads, it has 1 to 200 bridges, none bars the truck, and the hauler is under their limit of 1,000 permits. It's still refused if memory is short or its number is taken. The trip that's saved is the one that was sent.
- A bridge is saved with the place, the length and the limits that were sent. An engineer who has seen its current limits can always replace them with others that make sense. Renaming or moving a bridge changes no limits, and changing its limits doesn't move it.
- A move is saved with its reason. An engineer who has seen where a bridge is can always move it, if they give one and leave its number alone.
- Saving a change of limits or a move reads no permit, however many there are.
- New limits, a move or a new bridge marks for a warning exactly the open permits that it makes stricter, even before their first day. Each step of sending either queues that warning for the permit's holder or keeps it waiting, and warns nobody else. That other changes leave a waiting warning alone isn't proved.
- A warning adds an email to the queue exactly when its permit has none marked as waiting. When one has gone, another is queued exactly when the permit was warned of a later change than that one covered. That the mark and the queue agree, and which changes an email covered, are only tested.
- An email's subject says "is suspended" or "has stricter terms" exactly when that's the whole permit's status as the email is written. With any other status, none is written.
- A holder can surrender their permit, whatever its status.

These are proved of every mutation, and checked again at each save:
- Nobody but an engineer adds, moves or changes a bridge, and a bridge's history is never rewritten.
- No permit is issued over a bridge that bars the truck, or to anyone but the hauler who asked. Nobody changes someone else's permit, alters an issued trip or undoes a surrender.
- New limits, a new bridge and a move count as later than every permit so far, and nobody can confirm reading them in advance.

Where these proofs stop:
- They don't say which spellings are the same road. A bridge whose road isn't matched is left off that road's stretches, and so out of their terms, counts and warnings.
- They assume that there's room to save. A full disk refuses applications, surrenders and new bridges.
- They say nothing of a call that panics or runs out of time, as a very large list of permits can.
- They start at a call's arguments and stop at its result or the mail queue, so they don't cover the page.
- They don't cover rows that another release saved, and they trust Stet's libraries to say who is calling and to store the rows.

## What's only tested
- That a form sends what was typed, including reading feet, inches and mileposts.
- That road names match regardless of capitals, spaces, dashes, full stops and invisible characters, which is tried with every character in Unicode, and which roads are suggested.
- That an application isn't sent with a bridge that's typed but not picked.
- That the screens and emails show those answers, and the words that they use. A crossing shows its three worst runs, and an email the worst.
- What the page makes of a route's bridges as a hauler types, and that it shows the preview for the limits that are typed.
- That the first press saves new limits or a move, whatever becomes of the permits' list or the preview.
- A permit's history, including the bridges that joined or left, what's unread and its count, and the earlier condition after "Was".
- Searching, sorting and paging the list of permits.
- That the list of bridges puts each count beside its bridge, shows 0 for the rest, sorts by the counts and doesn't search them.
- That the batches come to an end, and a warning gets from the queue to its hauler, even after a crash, a long outage or a refusal.
- That one hauler's waiting mail holds up nobody else's (test/backlog.py), and arrives in the end (slow/refused.py, which has to be run by hand).
- How long calls take, and that a bridge can be closed or moved once permits have filled the server.
- That a visitor sees nothing, that only an admin sees email addresses or manages people, and the rest of accounts.
- Races, lost replies and crashes.
- That data from before mileposts opens as it was, and that saved roads match by today's rule (src/old_rows.tests).

src/desk_model.tests plays generated days at the desk, and compares the server's permits, routes, histories, counts, previews and mail with a plain model's.

Two rules aren't proved, but are tested and checked at each save: only an admin sets someone else's name, and no two bridges share a number.

## Limits
- **Roads are matched by their spelling.** Capitals, spaces, full stops, dashes and invisible characters are left out, and nothing more is guessed. So "SR 09" and "Route 9" are other roads than "SR 9", and their bridges aren't on its stretches, while "CR 1-1" is the same road as "CR 11".
- **Renaming a road takes its bridges off saved stretches.** A permit for a stretch of SR 9 loses each bridge that's moved to "OR 9". That can lift a suspension, though the bridge still can't carry the truck.
- **Renaming a bridge leaves no record.** Its history has neither a new name nor a new number, though the driver's list goes by its name.
- **A disabled admin's invitations still work,** even one that makes another admin. So when you disable an admin, look under People for invitations to withdraw.
- **The list of permits slows as changes of limits pile up.** With 3,000 of the largest permits it took 3 s, and ran out of time once every bridge had been changed six times. With 13 axles over 100 bridges, 0.3 s became 1.4 s.
- **A long truck's figures print small.** On a printed permit, the weights and spacings are under 5 pt with 19 axles, and about 2 pt with 50.
- **Haulers share the relay and the server's memory.** Eight emails are tried at once, each for up to a minute, so a relay that hangs on eight haulers' addresses at once can delay the rest by a minute or two. Each time that it refuses our login or asks for one, even for just one address, all mail rests for a minute. Warnings also stop being queued if unsent mail uses up the memory, which took some 70,000 permits' worth on a full server of 128 MB.

## Reading the code
NOTES.md has the rules and the open questions. Start with share/crossing_rules.stet, which states the rules for a crossing, and share/crossing.stet, which keeps them. share/route.stet says which bridges a leg has. The server is in src/, where state.stet has the data, access.stet says who may do what, finding.stet finds a route's bridges, and terms.stet works out a permit's terms and states what the queries have to answer. permit_counts.stet counts each bridge's permits, with a quicker check of a crossing in profile.stet, and permit_preview.stet says what new limits would do to them. rechecks.stet finds whom a change to a bridge should warn, and warnings.stet mails them. The page is in site/src/, and both sides use share/.

A permit's bridges and terms are never saved, so a list rechecks every open permit in it. That took 1.5 s for 1,000 of the largest possible permits, with 50 axles over 200 bridges of 40 limits (test/largest.py), and 3 s when each had 200 stretches and every bridge had been moved (test/stretches.py). With 30,000 two-axle permits over 200 bridges it took 7 s, while closing a bridge took under 10 ms (slow/crowded.py, which has to be run by hand).

Nor are a bridge's counts saved. With 2,000 bridges and 3,000 open permits, each of 13 axles over 100 bridges, Chromium showed the list and its counts in 0.5 s. That took 0.9 s with 50 axles over 200 bridges of 40 limits, and up to 1.6 s when each also had 200 stretches. test/counted.py times the server's part for such trucks. An open list asks for its counts again every 2 seconds, which is how it follows the date.

A form isn't sent while any live query on its screen is loading, so a screen that changes a bridge mustn't have one about permits. In Chromium, one press closed a bridge in 0.3 s under 3,000 of the largest permits (test/closing.py), and under 36,000.

The page uses Stet's own parts, but leaves two that might have fitted. Axles and limits are entered in form fields and not in data_table's grid, since a whole table is checked and saved at once. A route is a sortable list with comboboxes and not a MultiSelect, since its order matters.

## Putting it online
Stet's pages are experimental.

Take a backup before you deploy this over an earlier release, since that one can't open this one's data. The upgrade can put a bridge on a saved permit's stretch, if either road was spelled with an unusual dash or an invisible character. It mails nobody about that, so look through the suspended and stricter permits afterward.

For a hosting service, run `stet release --verify --target x86_64-linux-gnu` and then `stet deploy docker`, which adds a Dockerfile and out/backup. Ship everything in out/, and give it these settings. `stet doc DEPLOY BACKUPS` has the rest.
- HOST=0.0.0.0 serves other machines, and PORT is 8080 by default. HOSTS lists the names that people call it by, separated by commas, such as notes.example.com or a router's nas.lan or nas.fritz.box. The server refuses any other, apart from an address or a local name such as localhost.
- STET_BEHIND_PROXY=https says that a proxy in front of it handles TLS. With no proxy, as on a local network, set it to `none`. Passwords and cookies then travel unencrypted.
- DATA is the folder that it saves in, which has to be on a disk that lasts. After the first start, set DATA_THERE=1, so that it won't start empty if that disk is missing. Back it up with `out/backup --from FOLDER --to NEW_FOLDER`, and never with cp.
- STET_MEMORY, such as 4G, is the memory that it may use, which is otherwise the machine's or the container's. Once its data takes 60% of that, it issues no more permits, so that limits can still be changed.
- TZ is the state's time zone, such as America/Chicago, which decides when a permit's days begin and end.
- ADMIN_EMAIL and ADMIN_PASSWORD add an admin. Use an address that's yours, since its mail can reset the password. If no admin can sign in, a new address adds another.
- SMTP is the mail relay's HOST:PORT, and SMTP_LOGIN is user:password@HOST if it needs a login. MAIL_FROM is the sender's address, and SITE_URL is where a mail's links lead.
