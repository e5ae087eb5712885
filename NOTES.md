# Notes

## Open questions
None.

## Rules that must always hold

### Who may see and do what
- People join only by invitation, apart from an admin who is added as the server starts. Any other attempt is refused and mails nothing, with the same answer whether or not the address has an account.
- An invitation's link works for a week, unless the invitation is withdrawn. Disabling its sender doesn't end it.
- A visitor who hasn't signed in sees no quilt, sketch or name, and changes nothing.
- A member sees every quilt, who sewed each patch, and the scores. They may sew into any quilt that isn't bound.
- A curator is a member who may also start quilts, invite members, disable them, and enable them whoever disabled them. An admin is a curator who also gives out roles.
- Only a quilt's own curator may rename, bind or discard it. So may an admin, in case that curator has left.
- Only curators and admins see other people's email addresses.

### Names
- Only its owner changes a member's name, with two exceptions. A curator can set an invitee's, until they accept, and an admin can clear that of anyone who is disabled.
- A cleared name becomes "Former quilter" everywhere, and nothing else changes: every patch, note, sketch, credit and score stays its maker's. Several people may have that name, and nobody can choose it.
- Nobody can choose, for themselves or an invitee, a name that another account has, counting invitees and disabled members. Case, spaces and invisible characters are ignored, and accents and vowel signs count. A name is free once nobody has it.
- An admin who is added as the server starts is called "Admin", even if someone else is.
- A new name has a visible letter or digit, in any script, and none of Unicode's nine direction overrides, embeddings and isolates.
- A name that's refused gets its reason at the name's field, changes nothing and mails nothing.
- Names that an earlier release saved stay, even if they're shared or look blank. Anyone may respell their own name, unless another account shares it. So each of two members called "Alex" may keep that exactly, but "ALEX" is refused until the other changes theirs.
- No name, new or already saved, changes how the text or the points beside it read. It's shown in its own direction, without any of those nine characters, and the words, numbers and other names around it keep their order.
- A name is only removed along with its account, as when an invitation is withdrawn, and never once its owner has sewn, sketched, or started or bound a quilt.

### Quilts
- A quilt has the time that it was really started, and a time zone that exists. Its size, colors, allowance, time zone and curator never change.
- A bound quilt has at least one patch, and its label says who really bound it, and when.
- A bound quilt stays in the gallery, and can't be reopened or discarded. Its title, dedication, patches, scores and record of sketches never change. Only its notes can still be removed, and the names in it follow their owners'.
- Nobody's work is thrown away: a quilt that has a patch can't be discarded. One that only has sketches can.
- Binding or discarding takes a quilt's open sketches, and never more than the curator was told of. The question says how many will go, and keeps that number up to date. If there are more than it showed when they confirmed, nothing changes, they're told the new number, and they can confirm again. Fewer don't stop them. A page from a release that didn't send the number has to be reloaded first, if there are any.

### Sewing
- Nobody sews or pins in someone else's name.
- A patch is a plain square or two triangles of different colors, in the quilt's own colors, and it lies inside the quilt.
- The first person to sew into a space keeps it. A patch is never changed or removed.
- Nobody sews more patches into a quilt in a day than it allows, and its days end at midnight in its own time zone.
- Someone who loses a space, or is refused for any other reason, keeps their allowance.
- A quilt's patches are numbered from 1 in the order of sewing, and each has the time that it was sewn.

### Notes
- A note can only be left with a patch, as it's sewn, and nobody can reword it. Only its writer, the quilt's curator or an admin can remove it.

### Scoring
- Every finished square block that looks the same when it's mirrored or turned scores as its last patch is sewn, if at least two people contributed to it. Nothing else scores.
- A pattern scores only once, and its points never change. It's one block, of one size at one place in one quilt, so the same design sewn somewhere else scores again, and so does a larger block around one that has scored.
- A block of one color scores at the lowest rate.
- Everyone who has a patch in a pattern is credited, and nobody else is.

### Sketches
- A sketch is a square block, 2 by 2 or larger, inside an open quilt. It has a patch in the quilt's colors for every space, and at least one symmetry.
- Every open sketch can still be finished as drawn: it has an empty space, and agrees with every sewn patch and every other open sketch. Those that agree may overlap, or lie one inside another, but no two have the same place and size.
- Sketches never change who may sew what, anyone's allowance, or any score. Sketching earns no points and no row in the scores.
- Any member may pin a sketch, even with no patches left today, but nobody has more than two open in one quilt.
- A sketch that's refused gets its reason and changes nothing, and its author keeps the drawing.
- Looking something up in a list never changes the reader's drawing, or its place.
- A sketch can't be edited, and once it has ended it never reopens.
- A sketch is finished when its last space is sewn as drawn, and spoiled when a different patch is sewn into it. The journal says which patch did that, and whose sketch it was. If a finished sketch's own block scores, that pattern says who sketched it, for good.
- Only its author, the quilt's curator or an admin can take down an open sketch. That leaves no trace, and nor does one that's still open when its quilt is bound.

### Sewing the rest of a sketch
- Any member may sew the rest of any open sketch. That sews its empty spaces as drawn, in their name, row by row from the top left, with no notes. It never spoils a sketch, and never sews outside the one that was chosen.
- The scores, the journal and the replay are just as if the same patches had been sewn one by one, in that order. So each costs one of the day's allowance. With too few left, it sews as many as there are, and says so first.
- If the sketch has ended, been taken down or gone with its quilt, nothing is sewn, and the member is told so.

## Other rules

### Quilts and scores
- A quilt has 4 to 16 rows and columns, 2 to 6 colors, and an allowance of 1 to 12 patches a day.
- A title has up to 60 characters, a note 140 and a dedication 200.
- Each quilt has its own allowance, and what isn't used in a day is lost.
- A quilt can be bound while it has empty spaces. A full one waits for its curator.
- Binding is refused once if a patch has come since the curator opened the dialog.
- People with the same points share a place.

### What the quilt shows
- Five patterns are outlined at first: the newest on an open quilt, and the best on a bound one. The reader can ask for all or none.
- Outlines are clear on every fabric. Those that overlap get different threads and run side by side, which is certain for up to five.
- Showing a sketch, a pattern or a quilter fades the rest of the quilt. That lasts until the reader presses it again, shows something else, chooses or finds a space, changes tab or starts drawing, or until it's no longer in its list. Then the fading and its marks go, and the reader's outlines are back. It doesn't come back if the replay moves on again.
- A pattern that's shown keeps its row, even if newer ones would push it among the older patterns.
- Finding a patch from the journal only points out its space. While someone is drawing, that lasts until they next press the quilt or close the drawing.
- On a phone of 390 by 800, choosing an empty space brings it, the picker and "Sew it in" into view together.
- At every width from 320 to 1280, nothing in the top bar covers anything else or runs off the side. A long name is shortened there. Below 1024 a tablet's links have no icons, and below 800 only the avatar stands for the name.

### Drawing and following sketches
- A sketch is worth the points that its own block would score if two people sewed it.
- A drawing starts from what's sewn or sketched in its block. Each patch that's drawn is repeated wherever the symmetries that are then chosen take it, even over those, and a space that then differs from them is marked.
- A patch that lies on a mirror or at the center of a turn stays as it was drawn, even if that breaks the symmetry.
- Choosing a space outside the block moves it there, until something is drawn. After that only its row and column do.
- What someone has drawn moves with its block, and is kept until they pin it, start over or leave the screen.
- Choosing a sketched space sets the reader's patch to the one that's sketched there. Before a different patch is sewn, the page says whose sketches it would spoil, and asks.
- Hiding sketches only takes them off the board, for a screen reader too. They're still listed, still set the patch and are still warned of.
- "Sew the rest" first says how many patches it would sew and what they'd score, in all and for the reader. It also says if the block would be finished with only the reader's patches and so not score. With no patches left today, it just says that.
- If the quilt changes while that question is open, "Sew the rest" sews what's then empty, but never more patches than it asked about, even if a new day has begun. One message gives what was really sewn and scored.

### People
- The People screen says "Disabled" beside the name of anyone who is. Their open sketches stay open.
- In a name, case is ignored by Unicode's default rules, so ß matches SS, but the Turkish ı and İ don't match I and i. Punctuation counts, so "Ann." isn't "Ann".
- Someone whose name was cleared, and who is enabled again, stays "Former quilter" until they choose a name.
- Clearing is refused once if the name has changed since the admin saw it.
