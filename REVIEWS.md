# Reviews

## 2027-01-08, of 9e27f6e
I found three small bugs, all in what the page shows or asks. I found no wrong saved score, lost patch, panic or way past a permission.

**What I tried**
- On the built server, 8 people pinned, sewed and used "Sew the rest" at once in 60 random games, and the server was killed in 10 of them. All 330 patterns matched a scorer that I wrote separately, no confirmed patch was lost, and a restart changed nothing. A data file that was cut short stopped the server with a clear message.
- Also there: visitors, disabled members, a curator acting on an admin, a repeated request, odd names and ids, every time zone on offer, and an ADMIN_EMAIL that's already someone's.
- On the page: lost replies, long outages, midnight, a session that ends, and changes while a question is open. Also 28 quilters with a sketch each, tall and wide quilts on a phone, the keyboard, the replay, and hints and outlines on a nearly full 16 by 16 quilt, which took about a second at most.

### Bugs
Each starts with an empty 6 by 6 quilt of Cora's, with an allowance of 12. The diamond is the one in TICKET.md.

**1. Discarding a quilt can throw away a sketch without warning the curator.**
- Input: Cora presses "Discard". While the question is open, Dee pins the diamond at (1, 1). Ten seconds later it's in the list behind the question, and Cora presses "Discard it".
- Right answer: Cora is told of the sketch before it goes. NOTES.md says "A curator who binds or discards a quilt is first told how many open sketches will go."
- What happened: the question still said only "Nobody has sewn into it yet." The quilt and Dee's sketch went for good.

**2. A hidden character in a name still turns round the points beside it.**
- Input: Bo changes his name to "Bo 1" followed by U+200F, the right-to-left mark. Ann sews three patches of the diamond and Bo the fourth. Open the Patterns tab in Chromium.
- Right answer: the name is refused, or the credits read "Ann +18 and Bo 1 +6". NOTES.md says "A new name has none of the hidden characters that reorder a line, so it can't turn round the points or the address beside it."
- What happened: the name was accepted, and the credits were drawn as "Ann +18 and Bo 16+", so his 6 points read as 16. "Bo" followed by U+200F or U+061C gives "Bo6+". The saved points are right.

**3. After a sketch that's being shown is finished, the quilt stays faded and no pattern is outlined.**
- Input: Ann and Bo have scored a cherry 2 by 2 at (4, 1). Dee pins the diamond at (1, 1), and Bo sews (1, 2) as drawn. Ann presses the sketch's picture in the list to find it, then presses "Sew the rest" and confirms.
- Right answer: both patterns are outlined. SPEC.md says that the app outlines new patterns, and the sketch that was being shown has gone.
- What happened: a minute later the rest of the quilt was still faded, and nothing was outlined, even after she pressed "All". The picture that turns the fading off had left the list. Choosing a space brought the outlines back.

### For the owner to decide
README.md or NOTES.md names the first three. I saw each of them happen.
- **Should a sketch be spoiled without a warning when the page hasn't heard of it?** Ann's connection dropped, Dee pinned a 4 by 4, and Ann sewed a different patch there. When she was back online it spoiled the sketch for good, and she was told only "Your patch is sewn."
- **Should a drawing outlast a visit to another screen?** Pressing "How to play" and then Back lost a finished drawing, with no question. A large one can take dozens of presses.
- **Are look-alike names still acceptable?** "Ann" with a Cyrillic А or a full-width Ａ was accepted beside Ann, and so was "Former quilter" with a Cyrillic і. Members see no addresses, so they can't tell whose the credits are.
- **Should a typed note be kept while its writer draws?** Pressing "Sketch a block" and then "Close" emptied the note's field.
- **Should disabling a curator end their invitations?** One that Cora had sent could still be accepted after she was disabled, so someone who is leaving can keep a way in.
