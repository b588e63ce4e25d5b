# Notes

## Open questions
- **Who is a host?** The brief doesn't say. Here it's a role that an admin gives. If anyone could post, they could fill the standings with chains that they had already solved.
- **How is credit shared?** The brief says only that it follows the steps that led to the best. Here each step on the line from the straight chain to the best shape earns a point for each contact that it added to that line. A step that added none is named as a stepping stone, and earns no points, since otherwise it would pay to publish detours.
- **May a player take the points for someone else's work?** Today they can, and this needs an answer before strangers play. The server takes a player's word for where they started. So anyone can open the best shape, change its number in the address to 0, add one contact and publish. They get every point in the puzzle, and those who did the work keep only their discoveries and records. Checking the pivots wouldn't stop it, since pivots lead from any shape to any other, and a rebuilt shape looks just like one that was found alone. These would, but each changes what a point means:
  - Give each contact's point for good to whoever first reached that count, on any branch. Lying then gains nothing and costs others nothing, but a record that led nowhere keeps its points.
  - Keep points on the line to the best, but only for contacts that beat the record at the time. Lying then gains nothing, but can still wipe out others' points, and the points no longer add up to the best count.
- **Should hosts earn points in their own puzzles?** They do. A host can post a chain that they've solved, publish its best shape at once, and do it again with one more watery bead. They can also close a puzzle while they lead, and disable their rivals. The alternative is to leave a host's own puzzles out of their overall standing.
- **May two players have one name?** They may, and the tree and the standings then can't tell them apart. Nobody else can change a misleading or offensive name, even once its account is disabled. The alternative is unique names, which an admin can reset.

## Who may see and do what
- A visitor may join, sign in and read how to play. They see no puzzles, shapes or names.
- A player sees every puzzle, shape and name, and may publish shapes.
- A host may also post puzzles, and edit, close, reopen or remove the ones that they posted. They may invite and disable players, and see email addresses.
- An admin may do that to any puzzle, and gives out the roles.

## Rules that always hold
1. The chain never breaks, and never puts two beads in one place, either while it's being folded or once it's published.
2. A shape's count is the number of pairs of oily beads that sit side by side without being consecutive. The server counts them itself.
3. A turned or mirrored copy of a known shape is never published, so it earns nothing. The straight chain is known from the start.
4. A shape that's new is never taken for a copy, and whoever publishes it first keeps it. Nobody can change it, remove it, or publish under another's account.
5. A puzzle's shapes are numbered from 1 with no holes, and each comes from an earlier shape of the same puzzle.
6. The best shape is the first to reach the highest count. A tie doesn't take its place.
7. Only steps that led to the best shape earn points, and a puzzle's points add up to that shape's count.
8. Nothing is published to a closed puzzle.
9. Only a host posts a puzzle, and only that host or an admin changes it. Its chain never changes, and it can't be removed once anyone has published a shape.

## Other rules
- A chain has 4 to 48 beads, and has to be able to make a contact.
- A typed chain may have spaces, hyphens and commas. Any other mark that isn't a bead, such as the 2 in HP2H, gets it refused.
- A chain that hasn't been posted yet is kept on its host's device. A fold is kept in the page's address.
- A chain can be posted only once, from either end, so that known shapes can't be discovered again.
- If a chain reads the same from both ends, a shape that's folded from the other end looks the same, and counts as a copy.
- A new shape may have fewer contacts than the one that it came from. Winning those back earns no points.
- A player may publish 200 shapes in a puzzle. After that, each has to beat the best.
- Players are ranked by points alone, and those who tie share a place. A record is a shape that was the best when it was published.
- A puzzle stays open for as long as its host chooses, and can be reopened. Its shapes can still be folded once it has closed.
- Hosts may play their own puzzles.
- A new name or title has to show as something, with no line breaks, control characters or marks that reverse the words after it.
- Two players may have the same name, and anyone may change theirs. Credit goes by account, and stays if that's disabled.
- A pivot moves the shorter arm. One that would put two beads in one place is refused.
- The tree draws about 120 of a large family's shapes, which are those with the most contacts, their ancestors and the one that's selected. A line of over 40 shapes may be cut down to its last 10 and those that added a contact, with dashes where it skips. The list has them all.
- As the tree grows, its cards keep their size, and the view follows the selected shape.
- A road to the best of over 40 steps opens with just those that earned points. A button shows the rest.
