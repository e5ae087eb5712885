# The Traveling Quilt

A slow patchwork game for remote colleagues. A curator starts a quilt, and each day everyone may sew a few squares or pairs of triangles into it, with a note if they like. A square block that looks the same when it's mirrored or turned scores for the people who made it, as long as there were at least two. In the end the curator binds the quilt, and it hangs in the gallery with its scores and a replay.

Each patch in a pattern earns its maker a point for each of the block's symmetries. There are six: four mirrors, a half turn and a quarter turn. A block of one color earns just one point a patch.
To aim at something larger, a member draws a symmetric block and pins it to the quilt as a sketch, for anyone to follow. A sketch reserves nothing and earns nothing, but the pattern that finishes it says who sketched it. "Sew the rest" fills a sketch's empty spaces in one go, as far as the day's allowance lasts. NOTES.md has the other rules.

## Starting it
It's written in Stet, and its tests and `stet run --watch` need Node 22.15 or later. A few tests measure the page in Chromium.

    ADMIN_EMAIL=you@example.com ADMIN_PASSWORD=choose-a-password stet run --watch

Open http://127.0.0.1:8081, sign in with those details, and start a quilt. Colleagues join only by invitation, from the People screen. Each is mailed a link, which is printed in the terminal until you set up mail. The server also starts with no settings, but then nobody can sign in.

Admins make people curators on the People screen. Any admin can demote or disable any other. An admin can also clear a disabled member's name there, which makes it "Former quilter" everywhere.

Nobody can choose a name that another account has, whatever its case, spaces or invisible characters. Letters that merely look alike aren't caught, so "Ann" with a Cyrillic А counts as another name. Accounts and names from an earlier release stay as they were, so after upgrading, look through the People screen for strangers and shared names.

    stet prove --thorough             # proves the claims
    stet test --thorough --scripts    # runs every test; the scripts need Python 3
    stet accept                       # records the saved types, after they change

## What's proved and what's tested
**Proved of every change to the saved data,** even one that's added later, in src/rules.stet:

*Patches and scores*
- A patch is never replaced or removed, so the first person to sew into a space keeps it.
- A patch is in its maker's own name, inside its quilt, and in that quilt's colors.
- A patch has the time that it was sewn. A quilt's patches are numbered in order, with no gap or repeat.
- Nobody sews more than a quilt's allowance in one day of that quilt's time zone.
- Every pattern scores as its last patch is sewn, with just the points that were earned. Nothing else scores.
- A block scores only once, and its score is never changed or removed.
- A note can only be left with its writer's patch. Only they, the quilt's curator or an admin can remove it.

*Quilts*
- Only a curator or an admin starts a quilt, and only its own curator or an admin renames, binds or discards it. Its size, colors, allowance, time zone and curator never change.
- A new quilt has the time that it was started, and a time zone that exists.
- A bound quilt has at least one patch, and says who really bound it, and when.
- A bound quilt's title, dedication, patches, scores and record of sketches never change. Its notes can still be removed, and the names in it can change.
- A quilt with a patch is never discarded.

*Sketches*
- Every open sketch can still be finished as drawn. It has an empty space, and agrees with every sewn patch and every other open sketch.
- No two open sketches have the same block, and only an open quilt has any.
- A sketch is pinned in its author's own name, and they have at most two open in a quilt. It fills its block, lies inside its quilt, is in that quilt's colors and has a symmetry.
- A sketch's author and drawing never change.
- A sketch is only marked finished by its last patch, sewn as drawn, and spoiled by the first patch that differs. That record is never changed or removed.
- Only its author, the quilt's curator or an admin removes an open sketch.

*Names and accounts*
- Only a curator or an admin adds a person, or sets or removes someone else's name. The compiler also checks, in src/main.stet, that an account is only made by an invitation, or for an admin as the server starts.
- A new name has a visible letter or digit, and no other account has it. Only "Former quilter", and the "Admin" who is added as the server starts, can be given out twice.
- A name only becomes "Former quilter" when an admin clears it, while its owner is disabled.
- Once someone has sewn, sketched, started or bound a quilt, their name is never removed. Apart from clearing it, only they can change it. For inviting someone or withdrawing an invitation, this is checked on every call.
- A new name has none of nine hidden characters: Unicode's direction overrides, embeddings and isolates. That no name turns round the text beside it is only tested.

**Proved of the scoring,** in share/:
- The patterns found for a patch are exactly the blocks around it that are full, have two or more contributors, and have a symmetry. Each is found once.
- A block has a symmetry just when that mirror or turn takes every dot of its picture to a dot of the same color.
- A pattern lists just the symmetries that it has, and how many of its patches each person sewed. Each patch earns a point for each symmetry, or one point in a block of one color.
- Everyone who has sewn is listed once, with the right totals of patches, patterns and points. Their place is one more than the number of people who have more points.

**Proved of each action,** in src/:
- A patch is accepted just when the quilt is open, the space is inside it and empty, the colors are its own, and some allowance is left, whatever is sketched there. A refusal changes nothing, so it costs no allowance.
- Sewing saves the design and the note that were sent. It touches no other note, and removes no sketch.
- "Sew the rest" sews a sketch's empty spaces as drawn, row by row from the top left, and reports how many it sewed. It only stops early if the day's allowance runs out, or it has sewn as many as were agreed to.
- "Sew the rest" sews nothing outside that sketch, spoils no sketch and leaves no note. Anyone with a patch left can use it on any open sketch. If the sketch has ended or gone, it changes nothing.
- A sketch is pinned just when the quilt is open and the sketch keeps the rules above. Pinning saves the drawing that was sent, and touches no allowance or score. A refusal changes nothing.
- An open sketch can always be taken down by its author, an admin, or the quilt's curator while they have that role. Nothing else is removed.
- An admin is never refused permission to rename, bind or discard an open quilt. Nor is its curator, while they have that role.
- Renaming changes only the quilt's title. Binding only adds its label and removes its open sketches. Discarding touches only that quilt and its open sketches. Removing a note removes just that one.
- Binding or discarding never removes more sketches than the number that the curator's page sent with it. That this is the number in the question is only tested.
- The check on a name refuses it only if it breaks one of the rules above. It doesn't call a name taken when its owner keeps it exactly as it is.
- Clearing a name changes that name and no other, and no quilt, patch, note, sketch or score.
- A quilt's history has each saved patch once, in order, with its quilter's name, its note and the patterns that it finished. Its label has the saved binder's name, time and dedication.

**Where the proofs stop.**
- They don't rule out a panic, which ends that call and saves nothing.
- They trust Stet's store, its sign-in and its table of time zones.
- They take each person's role as it's saved. Who may give out roles, and who may disable whom, is only tested.
- Which characters count as visible, and which spellings count as the same name, is only tested.
- They say nothing of what another release saved, with two exceptions. As a new release starts, it checks that every bound quilt has a patch, and that every open sketch is in an open quilt and can be finished.

**Checked on every save, and not proved:**
- Someone else's name is only set while they're an invitee, or to clear it.
- A name is only removed along with its account.
- Only someone who is signed in sews or pins.

**Only tested:**
- That the queries pass on the right history, label and totals, that each quilt is in the right list, and what the basket says is left and when it refills. src/whole_game.tests plays generated games against a plain model.
- What the queries say of sketches: which are open, what each is worth, whose a patch finished or spoiled, and who sketched a pattern. Those games have sketches too.
- That sewing the rest gives the same journal as sewing one by one, and that the points in its question and its message are the ones that are saved. Those games check that too.
- Where a drawing's symmetries repeat a patch, and the reason that's given when a sketch is refused.
- That a fair request to start, rename, bind or discard a quilt, to remove a note, to change an account or to clear a name succeeds, even if there are fewer sketches than the curator was told of.
- That an attempt to join gets one answer for every address, and that neither it nor a refused name mails anything.
- That a name, new or already saved, is set apart from its line wherever it's shown, if it has anything right to left in it. The tests read the characters that do this. That Chromium then draws the line in order was measured by hand.
- That uninvited accounts, and shared or blank names, from an earlier release still work.
- That a new quilt has the title and the terms that were asked for, that sewing reports the patterns that it saved, and that binding is refused if the curator hasn't seen every patch.
- That visitors learn nothing of quilts, sketches or names, and members nothing of addresses, even from a count or a refusal.
- Everything that the page shows, including previews, hints, the replay and its warnings, and that it sends the patch, drawing or number of patches that the person chose. src/layout_page.tests follows the links, and measures what fits on a phone, and the top bar at widths from 320 to 1280. That outlines and sketches are clear on the fabrics was only judged by eye.
- That looking something up in a list leaves a drawing alone, and that the quilt is only faded for something that's still listed.
- Races, lost replies, crashes and restarts. test/largest_quilt.py also has 22 people sketch and fill the largest quilt on the built server, both a patch at a time and by sewing the rest.
- That each rule refuses what it should. src/rules.tests breaks them all on purpose.

## Reading the code
- share/ has the game, which both sides use. Read designs, grids, symmetry, patterns and drawings.stet in that order. symmetry_proof.stet has only lemmas, and shown_name.stet says how a name is shown.
- src/ is the server. state.stet has what's saved, rules.stet how it may change, and access.stet who may do what. names.stet says when two names are the same, and sewing_proof.stet has only lemmas and what they speak of. No table is private, since every member may see every quilt.
- site/ is the page, which starts in site/src/app.stet.
- proofs/ has the proofs that took a long search. `stet prove` writes it.

The page uses Stet's look, data table, dialogs, tabs, toasts, tooltips, combobox, icons and avatars. It leaves out extra/zoomable, since the whole quilt fits the screen and the arrow keys already move between its spaces, widgets/shortcuts, since those arrows are its only keys, and extra/undo, since a slip in a drawing is mended by drawing over it.

## Putting it online
Once a sketch has been saved, a release from before sketches won't start on that data, so take a backup before upgrading.

Stet's pages are experimental, and `stet doc KNOWN.pages` lists their known bugs.

For a hosting service, run `stet release --verify --target x86_64-linux-gnu` and then `stet deploy docker`, which adds a Dockerfile and out/backup. Ship everything in out/, and give it these settings. `stet doc DEPLOY BACKUPS` has the rest.
- HOST=0.0.0.0 serves other machines, and PORT is 8080 by default. HOSTS lists the names that people call it by, separated by commas, such as notes.example.com or a router's nas.lan or nas.fritz.box. The server refuses any other, apart from an address or a local name such as localhost.
- STET_BEHIND_PROXY=https says that a proxy in front of it handles TLS. With no proxy, as on a local network, set it to `none`. Passwords and cookies then travel unencrypted.
- DATA is the folder that it saves in, which has to be on a disk that lasts. After the first start, set DATA_THERE=1, so that it won't start empty if that disk is missing. Back it up with `out/backup --from FOLDER --to NEW_FOLDER`, and never with cp.
- ADMIN_EMAIL and ADMIN_PASSWORD add an admin. Use an address that's yours, since its mail can reset the password. If no admin can sign in, a new address adds another.
- SMTP is the mail relay's HOST:PORT, and SMTP_LOGIN is user:password@HOST if it needs a login. MAIL_FROM is the sender's address, and SITE_URL is where a mail's links lead. An invitation that can't be delivered shows only in the server's log, and the People screen lists that person as invited like any other.
