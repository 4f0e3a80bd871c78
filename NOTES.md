# Notes

## Open questions
- **Is 1,000 permits enough for the largest fleet?** The brief sets no limit, but without one a single account can stall the engineers' lists. A hauler can have up to 1,000 that are open or less than a day old.
- **Should haulers be approved before they can apply?** Anyone with an email address can join, under any name. So about twenty accounts, each at the limit with the largest permits, could still time out the engineers' lists, though not stop a change of limits. The alternative is to invite haulers (share/joining.stet).
- **Should the state be able to revoke a permit?** Only its holder can end one. Disabling an account leaves its permits valid, so it still gets their warnings.
- **May an engineer hold a permit?** A hauler who is made an engineer keeps theirs, and could raise a limit to lift their own suspension. An admin can also invite a second address of their own as an engineer. Each change is on record, but nobody has to approve it.
- **Is shortening a limit's length a lowering?** We say no. It frees the runs that no longer fit, so it can loosen a permit even if the weight is cut too. The preview counts those as milder. The alternative is to ask the engineer to confirm.
- **How long should ended permits be kept?** We keep them for good, and the staff's lists read them all, so those slow down as the years pass. The alternative is an archive.
- **Does crossing alone also mean crossing slowly?** The brief asks for the mildest condition, which needs an order. We take it to be normal, then slow, then alone, and alone includes slow.
- **What limits a run of axles that's longer than every listed length?** Nothing does, though each shorter run inside it is checked. So that this is safe, a bridge's longest limit has to cover the whole bridge. A longer run is then never all on it at once.
- **Does raising a limit lift a suspension?** We say yes, at once, since permits are "always under the current limits".
- **What does a permit show before its first day?** The brief has no dates. We say "Not yet valid", or "Stricter terms, not yet valid", so that no driver takes it as leave to go.
- **Is the admin an engineer?** We say no. An admin gives out roles and can read everything, but can't change a limit.
- **How slow is slow?** The brief gives no speed, so a permit says "at a crawl".

## Rules that always hold
Who may do what:
- A visitor sees nothing but the sign-in screens. Anyone can join, and is then a hauler.
- Everyone who is signed in can read every bridge, its limits and their history.
- Only an engineer can add a bridge or change one.
- Only a hauler can apply for a permit, and only in their own name.
- A hauler sees only their own permits, and can't tell whether anyone else has one. Engineers and admins see them all.
- Only its holder can surrender a permit, or confirm that they've read its changes.
- Only an admin can invite people, give roles or disable an account.

Crossings:
- Each crossing gets the mildest condition that every run of consecutive axles passes. One axle is a run too.
- A run is held to every limit whose length it fits within, measured from its first axle to its last. Exactly that length is within it, and exactly that weight passes.
- Weights are whole pounds and lengths are whole inches. A fraction is refused, and never rounded.
- Whenever a crossing isn't normal, the permit names the axles responsible.
- No run of axles that fits on a bridge goes without a limit.
- A limit for crossing slowly is never below the normal one, and one for crossing alone is never below that.

Permits:
- A permit is always shown under the current limits.
- Lowering a limit never loosens a permit.
- No number of permits can keep a change of limits from being saved.
- No permit is issued over a bridge that the truck can't cross. A permit is suspended for as long as its route has such a bridge.
- A permit is only called valid when the truck may travel on it: from its first day to its last, unless it's suspended or surrendered.
- An email gives the whole permit's status as it is when the email is sent.
- An issued permit's truck, route and dates never change, and a surrendered one never comes back.
- A change of limits never passes for one that came before a permit, and nobody can confirm reading it in advance.
- No bridge or permit is ever removed. Every change of limits stays on record, under the engineer who made it.

## Other rules
- A permit has a first and a last day. The first can't have passed, and the last is at most 365 days away. Before its first day the list doesn't count it as valid, but it can be tightened or suspended then.
- A permit shows "Stricter terms" while any crossing is stricter than it has been at some time since the permit was issued. The list's count and filter of that name include permits that aren't valid yet.
- A change to a permit's terms is unread until its holder confirms it, or the permit ends. It's in force either way.
- An email goes out each time an open permit's crossing gets stricter, and not when one gets milder. It lists all the crossings that are stricter when it's sent, with the strictest first. It's dropped if by then there are none, or the permit has ended. Until then, one that the relay doesn't take is tried again at least every ten minutes.
- A permit that has expired or been surrendered still shows its crossings under the current limits.
- A search of the permits uses only its first 1,000 bytes.
- A route has up to 200 bridges, each listed once. Its terms are the same in both directions.
- A truck has 2 to 50 axles, each of 1 to 200,000 lb, and from 1 in to 300 ft apart.
- A length has to be typed with its unit, unless it's 0, so that feet are never taken for inches.
- A bridge has up to 40 limits, one for each length. A longer one may allow less than a shorter one, and then holds the shorter runs too. Limits of zero close the bridge.
- The preview of new limits counts each permit by its crossing of that bridge, even if another bridge has suspended it.
- A change of limits needs a reason, which everyone who is signed in can read.
- No two bridges have the same structure number, however it's capitalized.
