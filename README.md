# Heavy Load Bridge Permits

A permit desk that checks a heavy truck's axles against every bridge on its route.

- **Haulers** enter their axles and bridges, see how each must be crossed as they type, and get a permit at once. If a limit is lowered, the permit shows stricter terms or a suspension, with the axles responsible, and its holder gets an email.
- **Engineers** set each bridge's limits, see what a change would do to open permits before they save it, and see who hasn't yet read their new terms.
- **Admins** invite people and give out roles. Any admin can demote or disable another.

## Starting it

    ADMIN_EMAIL=you@example.com ADMIN_PASSWORD=… stet run --watch

Open http://127.0.0.1:8081, sign in, and invite an engineer under People. The engineer adds bridges, and haulers join by themselves. `stet run` prints each email instead of sending it. It needs Node 22.15 or later, as the tests do.

    stet prove --thorough
    stet test --thorough --scripts    # also needs Chromium and Python 3.9 or later

## What's proved
- Each crossing gets the mildest condition that every run of consecutive axles passes.
- Lowering a limit never makes a crossing milder. That covers cutting a weight, stretching a limit's length, and adding a limit.
- A truck is barred if axles that fit on the bridge outweigh every figure in its table, and crosses normally if all of it is within every figure.
- A crossing that isn't normal always has axles responsible. They're exactly the runs that fail the next milder condition.
- A permit's crossings are worked out from each bridge's newest limits. Until it ends, it's suspended exactly when one of them is barred.
- No mutation lets anyone but an engineer add or change a bridge, or rewrites a bridge's history.
- No mutation issues a permit over a bridge that bars the truck, or to anyone but the hauler who asked. None changes someone else's permit, alters an issued trip or undoes a surrender.
- Queries and mutations can only look inside a permit through one function, which lets in just its holder, engineers and admins.

## What's only tested
- That the queries pass those functions the right user, permit and date, and that the screens and emails show their answers.
- That what was typed is what's saved, and that a good application is accepted.
- That a hauler can't tell whether anyone else has a permit.
- The figures that explain an overload, the "Stricter terms" label, a permit's history, and who gets an email.
- Races, lost replies, crashes, and accounts.

## Reading the code
NOTES.md has the rules and the open questions. Start with share/crossing_rules.stet, which states the rules for a crossing, and share/crossing.stet, which keeps them. The server is in src/, where state.stet has the data, access.stet says who may do what, and terms.stet works out a permit's terms. The page is in site/src/, and both sides use share/.

Terms are never saved, so a list rechecks every open permit in it. That took about 20 ms for each of the largest possible permits, with 50 axles over 200 bridges of 40 limits (test/largest.py).

The page uses Stet's own parts, but leaves two that might have fitted. Axles and limits are entered in form fields and not in data_table's grid, since a whole table is checked and saved at once. A route is a combobox over a sortable list and not a MultiSelect, since its order matters.

## Putting it online
Stet's pages are experimental, and `stet doc KNOWN.pages` lists their known bugs.

For a hosting service, run `stet release --verify --target x86_64-linux-gnu` and then `stet deploy docker`, which adds a Dockerfile and out/backup. Ship everything in out/, and give it these settings. `stet doc DEPLOY BACKUPS` has the rest.
- HOST=0.0.0.0 serves other machines, and PORT is 8080 by default. HOSTS lists the names that people call it by, separated by commas, such as notes.example.com or a router's nas.lan or nas.fritz.box. The server refuses any other, apart from an address or a local name such as localhost.
- STET_BEHIND_PROXY=https says that a proxy in front of it handles TLS. With no proxy, as on a local network, set it to `none`. Passwords and cookies then travel unencrypted.
- DATA is the folder that it saves in, which has to be on a disk that lasts. After the first start, set DATA_THERE=1, so that it won't start empty if that disk is missing. Back it up with `out/backup --from FOLDER --to NEW_FOLDER`, and never with cp.
- TZ is the state's time zone, such as America/Chicago, which decides when a permit's days begin and end.
- ADMIN_EMAIL and ADMIN_PASSWORD add an admin. Use an address that's yours, since its mail can reset the password. If no admin can sign in, a new address adds another.
- SMTP is the mail relay's HOST:PORT, and SMTP_LOGIN is user:password@HOST if it needs a login. MAIL_FROM is the sender's address, and SITE_URL is where a mail's links lead.
