# Reviews

## 2027-01-09, at 7fe2352
One small bug, in how names are shown. I found no wrong count or credit, no lost data, no panic, and no way to see or change what isn't yours.

### What I tried
All of it ran on the built server, with the page in Chromium at desktop and phone sizes.
- **Hand-overs:** a stale pick, a slow network, Back while confirming, a candidate who is renamed, demoted or only invited, 40 races between host and admin, calls by a visitor, a player and another host, and a kill and restart.
- **The board:** 1,600 random pivots, pulls, undos, redos and reloads on chains of 4, 7, 12 and 48 beads, and 40 mouse drags, all compared with a model. That included going past 300 moves. Also damaged addresses, Publish pressed twice, and a session or server that ends midway.
- **Publishing:** parents, paths and moves that are out of range, and five copies of one shape at once.
- **Size:** 1,600 shapes of 48 beads, a line of 150 shapes, the longest names and titles, and a replay that loses its network.
- **Accounts:** invisible and odd characters in names, invitations that are repeated, disabled or withdrawn, two admins demoting each other at once, and two hosts on one device.

### Bug
**1. A right-to-left name scrambles the sentence that it's in.**
- **Input.** A player who is named `דנה` publishes EEEEESWW in OOOOOOOOO. Another, named `Bo` followed by U+200F (the right-to-left mark), publishes EEEESWWW. Two minutes later, anyone opens shape 1, and then Standings.
- **Right answer.** From left to right: "Found by", the name, and then "2 minutes ago". Latest records should have the name, a comma, and then "2 minutes ago". Hebrew names are ordinary, and NOTES.md says that a name has no "marks that reverse the words after it".
- **What it did.** The 2 is drawn before the name. From left to right, the panel has "Found by 2", the name, and "minutes ago". Latest records has "2 ,", the name, and "minutes ago". Bo's name was accepted, and his record reads `Bo2 , minutes ago`, as if a player named Bo2 had set it. The page's text is in the right order, so this only shows in a picture.

### For the owner to decide
The first three are gaps that README.md or NOTES.md names. I saw each of these happen.
1. **A new host can shut others out, and score overall.** Hana posts 16 oily beads and hands the puzzle to Ivo. He closes it, and Ann's EEESWWWSEEESWWW is refused. He reopens it, publishes that shape and closes it again, and leads the overall standings with 9 points. The same shape would have earned Hana nothing there. This bears on the open question in NOTES.md.
2. **A look-alike name passes for another player's.** Bo renamed himself "Аnn", with a Cyrillic А, and the standings then listed two Anns who can't be told apart. "You" is allowed too, and others who reach that player's shape are told "You already found this".
3. **A publisher can leave others off the road to the best.** In OOOOOOOOO, Ann publishes EEEEEEES, and EEEESWWW from that. Bo publishes EESSWWNE with no moves, and names the straight chain as its parent. Ann keeps her 3 points, but loses her stepping stone and her place on the road, whether or not he worked from her shape.
4. **One long name pushes everyone's figures out of sight.** In a window 1,280 pixels wide, a name of 41 characters pushes "Shapes found" off Standings. At 99 characters, even with spaces, no points show until the table is scrolled sideways. A puzzle's Credit table did the same with 100 W's. On a phone the name wraps.
5. **Stacked accents draw over other people's rows.** "A" with 99 of U+0301 is accepted as a name, and draws a streak through the two or three rows above it on Standings and People.
6. **The list doesn't find "#77",** which is how the tree and the road write a shape's number. It finds "77".
