# Reviews

## 2027-01-09, at 7fe2352
One small bug, in how names are shown. I found no wrong count or credit, no lost data, no panic, and no way to see or change what isn't yours.

### What I tried
All of it ran on the built server, with the page in Chromium at desktop and phone sizes.
- **Hand-overs:** a stale pick, a slow network, Back while confirming, a candidate who is renamed, demoted or only invited, 40 races between host and admin, calls by a visitor, a player and another host, and a kill and restart.
- **The board:** 1,600 random pivots, pulls, undos, redos and reloads on chains of 4, 7, 12 and 48 beads, and 40 mouse drags, all compared with a model. That included going past 300 moves. Also damaged addresses, Publish pressed twice, and a session or server that ends midway.
- **Publishing:** parents, paths and moves that are out of range, and five copies of one shape at once.
- **Size:** 1,600 shapes of 48 beads, a line of 150 shapes, the longest names and titles, and a replay that loses its network.
- **Accounts:** invisible and odd characters in names, invitations that are repeated, disabled or withdrawn, two admins demoting each other at once, and two hosts on one device.

### Bug
**1. A right-to-left name scrambles the sentence that it's in.**
- **Input.** A player who is named `דנה` publishes EEEEESWW in OOOOOOOOO. Another, named `Bo` followed by U+200F (the right-to-left mark), publishes EEEESWWW. Two minutes later, anyone opens shape 1, and then Standings.
- **Right answer.** From left to right: "Found by", the name, and then "2 minutes ago". Latest records should have the name, a comma, and then "2 minutes ago". Hebrew names are ordinary, and NOTES.md says that a name has no "marks that reverse the words after it".
- **What it did.** The 2 is drawn before the name. From left to right, the panel has "Found by 2", the name, and "minutes ago". Latest records has "2 ,", the name, and "minutes ago". Bo's name was accepted, and his record reads `Bo2 , minutes ago`, as if a player named Bo2 had set it. The page's text is in the right order, so this only shows in a picture.

### For the owner to decide
The first three are gaps that README.md or NOTES.md names. I saw each of these happen.
1. **A new host can shut others out, and score overall.** Hana posts 16 oily beads and hands the puzzle to Ivo. He closes it, and Ann's EEESWWWSEEESWWW is refused. He reopens it, publishes that shape and closes it again, and leads the overall standings with 9 points. The same shape would have earned Hana nothing there. This bears on the open question in NOTES.md.
2. **A look-alike name passes for another player's.** Bo renamed himself "Аnn", with a Cyrillic А, and the standings then listed two Anns who can't be told apart. "You" is allowed too, and others who reach that player's shape are told "You already found this".
3. **A publisher can leave others off the road to the best.** In OOOOOOOOO, Ann publishes EEEEEEES, and EEEESWWW from that. Bo publishes EESSWWNE with no moves, and names the straight chain as its parent. Ann keeps her 3 points, but loses her stepping stone and her place on the road, whether or not he worked from her shape.
4. **One long name pushes everyone's figures out of sight.** In a window 1,280 pixels wide, a name of 41 characters pushes "Shapes found" off Standings. At 99 characters, even with spaces, no points show until the table is scrolled sideways. A puzzle's Credit table did the same with 100 W's. On a phone the name wraps.
5. **Stacked accents draw over other people's rows.** "A" with 99 of U+0301 is accepted as a name, and draws a streak through the two or three rows above it on Standings and People.
6. **The list doesn't find "#77",** which is how the tree and the road write a shape's number. It finds "77".

## 2027-01-09, a second review, at a34bb78
Two small bugs, both in how the family tree is drawn. I found no wrong count or credit, no lost data, no panic, and no way to see or change what isn't yours.

### What I tried
I looked where the review above didn't, on the built server with the page in Chromium. Closing times and lost replies ran in scenes.
- **Managing and posting:** two people editing one puzzle, double clicks and taps, time running out on Manage, lost replies, removing a puzzle that others have open, and chains pasted with line breaks or odd dashes.
- **Accounts and mail:** joining with a wrong code or a used or invited address, an invitation opened in someone else's browser, and a changed password. Also a mail relay that's down across a kill and restart, with a bad address and a withdrawn invitation among the good ones.
- **The page:** jumping through history between two puzzles' boards, a held key, keys with Ctrl or Alt, folding and publishing while offline, nine tabs, stepping and leaving in a replay, sorting the list, the dark theme, a 320-pixel phone, and turning a phone or tablet.
- **Size:** 60 players and 11,400 shapes of 48 beads, a tenth of them with 300 moves. Every count matched a model, and the page and a restart each took under a second.
- **Saved data:** each of the store's files cut short or missing, two servers on one folder, and restarting once the first admin has been demoted.

### Bugs
**1. Turning a phone sideways empties the family tree.**
- **Input.** In OOOOOOOOO, Ann publishes these ten, each from the one before: EEEEEEES, EEEEEESS, EEEEESSS, EEEESSSS, EEEEEESE, EEEEESSE, EEEEESEE, EEEEEESW, EEEEESWW and EEEESWWW. She opens the puzzle at 390 by 844 pixels, and sees shapes 8 to 10, with 10 selected. She then turns the phone, to 844 by 390.
- **Right answer.** Shape 10 is still in sight, as it is when the page is opened sideways. README.md says that a tree "keeps its selected shape in sight", and turning a phone is the natural way to look at a wide tree.
- **What it did.** The tree's frame was blank, with no card in it, and stayed so when Bo published another shape. "Show all" brought the cards back 18 pixels wide, where they had been 88. Turning back or reloading mends it. With 11,400 shapes, turning a tablet from 820 by 1,180 also lost the selected shape.

**2. On a tree's card, an ordinary name is drawn over the shape's gain.**
- **Input.** In a chain of 12 oily beads, "Mohammed Ali" publishes EEEEEEESWWW, and "HAMMERHEAD" publishes EEEEEEEESWW from that. Anyone opens the puzzle, 1,280 pixels wide.
- **Right answer.** The cards say +3 and −1, clear of the names. SPEC.md has the tree show who contributed each improvement.
- **What it did.** The dots that end "Mohammed …" lie under the +3, so it looks like ±3, and ± is the tree's sign for no change. The −1 and the "AD" of HAMMERHEAD are drawn on top of each other, and the −1 can't be read. "Emma Watson" and "Muhammad Khan" overlap their gains too. It only shows in a picture, and which names do it will vary with the font.

### For the owner to decide
I saw each of these happen.
1. **A poster can score overall through a second account.** Hana posted a puzzle, joined again as "Hal" with hana+2@example.com, and beat its best. Hal got a point overall, which rule 10 denies to Hana. Anyone may join, and credit goes by account.
2. **A host can let back in a player whom an admin disabled.** The admin disabled Ann, a host pressed Enable on People, and she signed in and published. NOTES.md says only that hosts may invite and disable players.
3. **A classic's "best known" stays when its chain is changed.** A host pressed Use on First twist, switched beads 2, 4 and 5 to oily, and posted. Players are told that it's a classic whose best known shape has 9 contacts, which is another chain's figure. The host could have edited those words.
