# The Traveling Quilt

The Traveling Quilt is a slow patchwork game for colleagues who work apart. It's a web app with its own server, written in Stet.

A curator starts a quilt, and each day everyone may sew a few patches into it, with a note if they like. A patch is a plain square or a pair of triangles. A square block that looks the same when it's mirrored or turned is a *pattern*, and it scores for the people who made it, as long as there were at least two. In the end the curator binds the quilt, and it hangs in the gallery with its scores and a replay.

Each patch in a pattern earns its maker a point for each of the block's symmetries. There are six: four mirrors, a half turn and a quarter turn. A block of one color earns just one point a patch.

To aim at something larger, a member draws a symmetric block and pins it to the quilt as a *sketch*, for anyone to follow. A sketch reserves nothing and earns nothing, but the pattern that finishes it says who sketched it. "Sew the rest" fills a sketch's empty spaces in one go, as far as the day's allowance lasts. NOTES.md has the exact rules.

## Your first quilt
You need Stet, and Node 22.15 or later. Start the server from this folder, and wait until it prints `ready 8080`. It saves everything in data/.

    ADMIN_EMAIL=you@example.com ADMIN_PASSWORD=choose-a-password stet run

1. Open http://127.0.0.1:8080, and sign in with that address and password. You're called "Admin".
2. Press "People". Enter the name `Ann` and the address `ann@example.com`, and press "Invite". No mail is set up yet, so the terminal prints her link, which begins `http://127.0.0.1:8080/reset#`.
3. Open that link in a private window, where you'll be Ann. Enter a password such as `another-password`, and press "Set password" and then "Sign in with it". Sign in with her address and that password.
4. In your own window, press "On the frame" and then "Start a quilt". Enter the title `Spring`, leave the rest as it is, and press "Put it on the frame".
5. Under "Your patch", pick the plain square, which is the first shape, and cherry, which is the red. Press the top left space, and then "Sew it in". Do the same for the space to its right and the space below it. Those are your three patches for today.
6. As Ann, open "Spring", pick the plain square and cherry, and press the space that completes the 2 by 2 block. Press "Sew it in". The block is outlined, and she reads "You finished 1 pattern worth 4 points, 1 of them yours!"
7. In your own window, press "Bind the quilt" and then "Bind it". The quilt is now in the "Gallery", and its label says "Top score: Admin, with 3 points".

People join only by invitation. On the People screen, curators also disable members, and admins make people curators. Any admin can demote or disable any other, and can clear a disabled person's name, which makes it "Former quilter" everywhere.

## Known limits
- A dedication loses its line breaks on the label, and it can't be reworded once the quilt is bound.
- A drawing that hasn't been pinned is lost, with no question, if you go to another screen. A note that you've typed is lost if you press "Sketch a block".
- The page only warns of spoiling the sketches that it has heard of. So if your connection was down when one was pinned, your patch can spoil it with no warning.
- Nobody can choose a name that another account has, but letters that merely look alike aren't caught. "Ann" with a Cyrillic А counts as another name.
- An invitation that can't be delivered shows only in the server's log. The People screen lists that person as invited like any other.
- Disabling a curator doesn't end the invitations that they sent, and any curator can enable a member whom an admin disabled.
- With forced colors, as in a high-contrast mode, nothing marks the shape and colors that you've chosen.
- On a phone that's only 320 pixels wide, the drawing's quarter turn button runs off the side. It fits at 360.

## What's proved and what's only tested
Stet proves a claim for every possible input, whereas a test only tries some. The proofs cover the scoring and the server's changes to the saved data. `stet prove --list-claims` prints them all.

**These are the main things that are proved.**
- **The scores are right.** Every full, symmetric block that two or more people sewed scores as its last patch is sewn, with just the points that were earned. Nothing else scores, and a saved score never changes. Given a quilt's history, each person's totals and place are right.
- **Sewing is fair.** A patch is accepted just when the quilt is open, the space is inside it and empty, the colors are its own, and the quilter has some of the day's allowance left. It's saved as it was sent, in their name, and is never replaced or removed. A refusal costs nothing.
- **A sketch can always be finished while it's open.** It's never edited, and is only marked finished or spoiled by the patch that did that. "Sew the rest" sews a sketch's empty spaces as drawn, and no more than the allowance and the number that the page sent. It spoils no sketch.
- **Finished work is safe.** A quilt with a patch is never discarded, and a bound quilt's title, dedication, patches and scores never change. Binding or discarding never removes more sketches than the number that the curator's page sent.
- **Only the right people manage a quilt.** Only a curator or an admin starts one, and only its own curator or an admin renames, binds or discards it. Only they or its author can remove a note or an open sketch.
- **Names can't be taken.** Only a curator or an admin adds a person. A new name has a visible letter or digit, and no other account has it, apart from "Former quilter" and the "Admin" who is added as the server starts. Which characters count as visible, and which spellings as the same, is only tested.

The proofs trust Stet's store, its sign-in and its table of time zones, and take each person's role as it's saved. They don't rule out a panic, which ends that call and saves nothing. Nor do they cover what an earlier release saved, though a new release checks its bound quilts and open sketches as it starts.

**These are checked on every save, and not proved.** Only someone who is signed in sews or pins. Someone else's name is only set while they're an invitee, or to clear it, and a name is only removed along with its account.

**These are only tested.**
- The page shows the right things, and sends the patch, drawing or number that the person chose. That covers previews, hints, warnings, the replay and what fits on a phone. That outlines are clear on each fabric was only judged by eye, and the order in which Chromium draws a right-to-left name's line was measured by hand.
- The queries send the right lists, totals, sketches and remaining allowance, and sewing the rest gives the same journal as sewing one by one. src/whole_game.tests plays generated games against a plain model.
- Visitors learn nothing of quilts or names, members learn nothing of addresses, and only the right people give out roles or disable others.
- A fair request to start, rename, bind or discard a quilt, to remove a note or to change an account succeeds.
- Races, lost replies, crashes and restarts lose nothing and save nothing twice, and an earlier release's data still opens. test/largest_quilt.py has 22 people fill the largest quilt at once on the built server.

## Working on it
    stet run --watch                  # serves the app at http://127.0.0.1:8081, and follows your edits
    stet prove --thorough             # proves the claims
    stet test --thorough --scripts    # runs every test, which needs Chromium and Python 3
    stet accept                       # records the saved types, after they change

- share/ has the game, which both sides use. Read designs, grids, symmetry, patterns and drawings.stet in that order.
- src/ is the server. state.stet has what's saved, state_rules.stet lists the rules for changing it, and rules.stet checks them. access.stet says who may do what, and names.stet which names are accepted. No table is private, since every member may see every quilt.
- site/ is the page, which starts in site/src/app.stet. An open quilt's screen is put together in workroom.stet, and attention.stet says what its reader can be doing.
- Tests are filed by subject, and those that go through the page are mostly in src/*_page.tests. AGENTS.md says how to write one.
- proofs/ has the proofs that took a long search, and saved/ the history of the saved types. Stet writes both.

The page uses Stet's look, data table, dialogs, tabs, toasts, tooltips, combobox, icons and avatars. It leaves out extra/zoomable, since the whole quilt fits the screen and the arrow keys already move between its spaces, widgets/shortcuts, since those arrows are its only keys, and extra/undo, since a slip in a drawing is mended by drawing over it.

## Putting it online
Stet's web pages are still experimental. For a hosting service, run `stet release --verify --target x86_64-linux-gnu` and then `stet deploy docker`, which adds a Dockerfile and out/backup. `stet help deploy` lists the other targets. Ship everything in out/, and give it these settings.
- HOST=0.0.0.0 serves other machines, and PORT is 8080 by default. HOSTS lists the names that people call it by, separated by commas, such as notes.example.com or a router's nas.lan or nas.fritz.box. The server refuses any other, apart from an address or a local name such as localhost.
- STET_BEHIND_PROXY=https says that a proxy in front of it handles TLS. With no proxy, as on a local network, set it to `none`. Passwords and cookies then travel unencrypted.
- DATA is the folder that it saves in, which has to be on a disk that lasts. After the first start, set DATA_THERE=1, so that it won't start empty if that disk is missing. Back it up with `out/backup --from FOLDER --to NEW_FOLDER`, and never with cp. The reviews couldn't try out/backup, so test a backup before you rely on it.
- ADMIN_EMAIL and ADMIN_PASSWORD add an admin. Without them a new server starts, but nobody can sign in. Use an address that's yours, since its mail can reset the password. If no admin can sign in, a new address adds another.
- SMTP is the mail relay's HOST:PORT, and SMTP_LOGIN is user:password@HOST if it needs a login. MAIL_FROM is the sender's address, and SITE_URL is where a mail's links lead.

Take a backup before you upgrade, since a release from before sketches won't start on data that has one. Early releases let anyone join under any name, and those accounts stay as they were. So after upgrading from one, look through the People screen for strangers and shared names.
