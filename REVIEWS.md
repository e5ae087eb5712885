# Reviews

## 2027-01-08, of 9e27f6e
I found three small bugs, all in what the page shows or asks. I found no wrong saved score, lost patch, panic or way past a permission.

**What I tried**
- On the built server, 8 people pinned, sewed and used "Sew the rest" at once in 60 random games, and the server was killed in 10 of them. All 330 patterns matched a scorer that I wrote separately, no confirmed patch was lost, and a restart changed nothing. A data file that was cut short stopped the server with a clear message.
- Also there: visitors, disabled members, a curator acting on an admin, a repeated request, odd names and ids, every time zone on offer, and an ADMIN_EMAIL that's already someone's.
- On the page: lost replies, long outages, midnight, a session that ends, and changes while a question is open. Also 28 quilters with a sketch each, tall and wide quilts on a phone, the keyboard, the replay, and hints and outlines on a nearly full 16 by 16 quilt, which took about a second at most.

### Bugs
Each starts with an empty 6 by 6 quilt of Cora's, with an allowance of 12. The diamond is the one in TICKET.md.

**1. Discarding a quilt can throw away a sketch without warning the curator.**
- Input: Cora presses "Discard". While the question is open, Dee pins the diamond at (1, 1). Ten seconds later it's in the list behind the question, and Cora presses "Discard it".
- Right answer: Cora is told of the sketch before it goes. NOTES.md says "A curator who binds or discards a quilt is first told how many open sketches will go."
- What happened: the question still said only "Nobody has sewn into it yet." The quilt and Dee's sketch went for good.

**2. A hidden character in a name still turns round the points beside it.**
- Input: Bo changes his name to "Bo 1" followed by U+200F, the right-to-left mark. Ann sews three patches of the diamond and Bo the fourth. Open the Patterns tab in Chromium.
- Right answer: the name is refused, or the credits read "Ann +18 and Bo 1 +6". NOTES.md says "A new name has none of the hidden characters that reorder a line, so it can't turn round the points or the address beside it."
- What happened: the name was accepted, and the credits were drawn as "Ann +18 and Bo 16+", so his 6 points read as 16. "Bo" followed by U+200F or U+061C gives "Bo6+". The saved points are right.

**3. After a sketch that's being shown is finished, the quilt stays faded and no pattern is outlined.**
- Input: Ann and Bo have scored a cherry 2 by 2 at (4, 1). Dee pins the diamond at (1, 1), and Bo sews (1, 2) as drawn. Ann presses the sketch's picture in the list to find it, then presses "Sew the rest" and confirms.
- Right answer: both patterns are outlined. SPEC.md says that the app outlines new patterns, and the sketch that was being shown has gone.
- What happened: a minute later the rest of the quilt was still faded, and nothing was outlined, even after she pressed "All". The picture that turns the fading off had left the list. Choosing a space brought the outlines back.

### For the owner to decide
README.md or NOTES.md names the first three. I saw each of them happen.
- **Should a sketch be spoiled without a warning when the page hasn't heard of it?** Ann's connection dropped, Dee pinned a 4 by 4, and Ann sewed a different patch there. When she was back online it spoiled the sketch for good, and she was told only "Your patch is sewn."
- **Should a drawing outlast a visit to another screen?** Pressing "How to play" and then Back lost a finished drawing, with no question. A large one can take dozens of presses.
- **Are look-alike names still acceptable?** "Ann" with a Cyrillic А or a full-width Ａ was accepted beside Ann, and so was "Former quilter" with a Cyrillic і. Members see no addresses, so they can't tell whose the credits are.
- **Should a typed note be kept while its writer draws?** Pressing "Sketch a block" and then "Close" emptied the note's field.
- **Should disabling a curator end their invitations?** One that Cora had sent could still be accepted after she was disabled, so someone who is leaving can keep a way in.

## 2027-01-08, a second review, of a805469
The code is the same as in the review above, so I looked where that one didn't. I found three more small bugs, all on the page. I found no wrong score, lost saved data, panic or way past a permission.

**What I tried,** all on the built server, with the page in Chromium
- Accounts: inviting someone again, withdrawing or disabling an invitee, odd addresses, old links, admins removing each other at once, and seven requests for one name at once. Mail went through a relay that refused, stalled or was down, and an invitation still arrived after the server was killed.
- Data: upgrading what the release at 1508957 had saved, going back to that release, and a second server on the same folder. I couldn't try `out/backup`, since this copy of Stet can't make it.
- Size: 14 full 16 by 16 quilts by 32 people, the gallery's pages, 80 open quilts, and 56 sketches in one. The lists of those full quilts took the server about a tenth of a second.
- The page: the start form and its time zones, two people renaming a quilt, the lists while drawing or replaying, double presses, "Go back" while a save is unanswered, markup in names and notes, and widths from 320 to 1280.

### Bugs
The first and last start with an empty 6 by 6 quilt of Cora's, as above.

**1. Finding a patch from the journal draws over the reader's drawing.**
- Input: Bo sews plain cherry at (1, 1). Ann presses "Sketch a block", turns on the quarter turn, and draws plain cherry at (1, 2), which makes all four spaces cherry. She picks indigo, opens the Journal, and presses the picture of Bo's patch, whose tip is "Find it on the quilt".
- Right answer: her drawing stays as it is, since she only asked where a patch was. NOTES.md says that what someone has drawn "is kept until they pin it, start over or leave the screen".
- What happened: all four spaces of her drawing turned indigo, with no undo, and "Pin it" was refused. If she hasn't drawn yet and the patch is outside her block, the block moves there instead.

**2. On a tablet, a curator's name covers the "People" link.**
- Input: a curator called "Cora Fitzgerald" opens the first screen at 820 by 1180, and presses the middle of "People".
- Right answer: the People screen opens. It's the only link to where colleagues are invited.
- What happened: "Your account" opened. Her avatar and name were drawn over the link, so it couldn't be read, and only a sliver at its left still worked. Over half of it was covered at every width that I tried from 769 to 844, and with the name "Christopher Montgomery" at 900 too.

**3. The replay marks a symmetry on a block that doesn't have it yet.**
- Input: Ann and Bo score a cherry 2 by 2 at (4, 1). Bo sews (1, 2) of the diamond, Ann sews its other three patches, and Cora binds the quilt. Ann presses the diamond's picture in the Patterns tab, and then moves the replay to patch 5.
- Right answer: the cherry block is outlined and no mirror is shown, since that's the only pattern so far.
- What happened: a mirror's line was drawn through the diamond's block, which had one patch and three empty spaces. The cherry block was faded and had no outline, even after she pressed "All", and the picture that turns this off had left the list. Pressing "Replay" leaves the line there too. It's like bug 3 above, but needs no sketch.

**More on bug 2 of the review above.** It doesn't take a hidden character. With the ordinary names שרה and محمد, the credits were drawn in the opposite order, and one's "+6" as "6+" at the start of the line.

### For the owner to decide
I saw each of these happen.
- **Should a curator be able to undo an admin's disabling?** The admin disabled Ann and cleared her name. Cora enabled her, and Ann signed in and took the name back. NOTES.md only says that curators may disable members.
- **Should a curator be told when an invitation can't be delivered?** The relay refused an address, and the server gave up and said so only in its log. That person was still listed as invited, like any other.
- **Should a dedication keep its line breaks?** Its field takes several lines, but "For Dee", "who left in May" and "Cora" were shown as "For Dee who left in May Cora". It can't be reworded once the quilt is bound.
- **Should the page work in high contrast, and on the narrowest phones?** With forced colors, nothing marks the chosen shape or colors. At a width of 320, the drawing's quarter turn button runs off the side. It fits at 360.
