# Notes

## Open questions
- **May someone respell a name that they already share?** Two members may both be "Alex" from an earlier release, and two admins may both be "Admin". Anyone may respell their own name, but nobody may choose one that another account has. Here the second rule wins, so "ALEX" is refused until the other Alex changes theirs. Each may keep their name exactly as it is, and so an invitee can still be invited again under it.

## Rules that must always hold

### Who may see and do what
- People join only by invitation, apart from an admin who is added as the server starts. Any other attempt is refused and mails nothing, with the same answer whether or not the address has an account.
- A visitor who hasn't signed in sees no quilt and no name, and changes nothing.
- A member sees every quilt, who sewed each patch, and the scores. They may sew into any quilt that isn't bound.
- A curator is a member who may also start quilts, invite members and disable them. An admin is a curator who also gives out roles.
- Only a quilt's own curator may rename, bind or discard it. So may an admin, in case that curator has left.
- Only curators and admins see other people's email addresses.

### Names
- Only its owner changes a member's name. A curator can set an invitee's, until they accept.
- The one exception is that an admin can clear the name of someone who is disabled. It becomes "Former quilter" everywhere, even in a bound quilt. Several people may have that name, and nobody can choose it.
- Clearing a name changes only that name. Every patch, note, credit and score stays its maker's.
- Nobody can choose, for themselves or an invitee, a name that another account has, counting invitees and disabled members. Case, spaces and invisible characters are ignored, and accents and vowel signs count. A name is free once nobody has it.
- An admin who is added as the server starts is called "Admin", even if someone else is.
- A new name has a visible letter or digit, in any script.
- A name that's refused gets its reason at the name's field, changes nothing and mails nothing.
- Names that an earlier release saved stay, even if they're shared or look blank.
- A new name has none of the hidden characters that reorder a line, so it can't turn round the points or the address beside it.
- A name is only removed along with its account, as when an invitation is withdrawn.
- The name of someone who has sewn into a quilt, started one or bound one is never removed.

### Sewing
- Nobody sews in someone else's name.
- A patch is a plain square or two triangles, in the quilt's own colors, and it lies inside the quilt.
- The first person to sew into a space keeps it. A patch is never changed or removed.
- Someone who loses a space, or is refused for any other reason, keeps their allowance.
- Nobody sews more patches into a quilt in a day than it allows.
- A quilt's days end at midnight in its own time zone.
- A quilt's patches are numbered from 1 in the order of sewing, and each has the time that it was sewn.
- A quilt has the time that it was really started, and a time zone that exists.
- A quilt's size, colors, allowance, time zone and curator never change.

### Scoring
- Every finished square block that looks the same when it's mirrored or turned scores as its last patch is sewn, if at least two people contributed to it. Nothing else scores.
- A pattern is one block, of one size at one place in one quilt. So the same design sewn somewhere else scores again, and so does a larger block around one that has scored.
- A pattern scores only once, and its points never change.
- A block of one color scores at the lowest rate.
- Everyone who has a patch in a pattern is credited, and nobody else is.

### Notes
- A note can only be left with a patch, as it's sewn, and nobody can reword it.
- Only its writer, the quilt's curator or an admin can remove a note. They can even once the quilt is bound.

### Binding
- A quilt's label says who really bound it, and when.
- A bound quilt has at least one patch.
- A bound quilt stays in the gallery as it was. It gets no more patches or points, and can't be reopened or discarded.
- A bound quilt's title and dedication never change.
- Nobody's work is thrown away: a quilt that has a patch can't be discarded.

## Other rules
- A quilt has 4 to 16 rows and columns, 2 to 6 colors, and an allowance of 1 to 12 patches a day.
- Each quilt has its own allowance, and what isn't used in a day is lost.
- A title has up to 60 characters, a note 140 and a dedication 200.
- The two triangles of a patch have different colors, since otherwise it's a plain square.
- A quilt can be bound while it has empty spaces. A full one waits for its curator.
- Binding is refused once if a patch has come since the curator opened the dialog.
- Five patterns are outlined at first: the newest on an open quilt, and the best on a bound one. The reader can ask for all or none.
- People with the same points share a place.
- People can change their name, and every quilt then shows the new one, even if it's bound.
- Case is ignored by Unicode's default rules, so ß matches SS, but the Turkish ı and İ don't match I and i. Punctuation counts, so "Ann." isn't "Ann".
- A cleared name is free at once. Someone who is enabled again stays "Former quilter" until they choose a name.
- A disabled invitee's name can be cleared too, and so can a disabled curator's or admin's.
- Clearing is refused once if the name has changed since the admin saw it.
