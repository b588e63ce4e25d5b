# Notes

## Open questions
- **May a host delete an invitation that has been disabled?** The ticket on bans only speaks of enabling. Here it takes an admin, even if the host disabled it, since deleting frees the address to join again and would get around rule 18.

## Who may see and do what
- A visitor may join, sign in and read how to play. They see no puzzles, shapes, moves or names, and learn that a name is taken only once they've given the right mailed code. They can then choose another.
- A player sees every puzzle, shape and name, and may publish shapes. They may replay any shape's moves, even once its puzzle has closed.
- A host may also post puzzles, and edit, close, reopen, remove or hand over the ones that they host. Those are the ones that they posted or were handed, and haven't handed on. They may invite and disable players, and see email addresses. They see who is disabled, but can't enable anyone, delete a disabled invitation, or rename someone who has joined.
- An admin may do that to any puzzle, and gives out the roles, including a host's. They may rename anyone, disabled or not, and enable an account, whoever disabled it.

## Rules that always hold
1. The chain never breaks, and never puts two beads in one place, either while it's being folded or once it's published.
2. A shape's count is the number of pairs of oily beads that sit side by side without being consecutive. The server counts them itself.
3. A turned or mirrored copy of a known shape is never published, so it earns nothing. The straight chain is known from the start.
4. A shape that's new is never taken for a copy, and whoever publishes it first keeps it. Nobody can change it, remove it, or publish under another's account.
5. A puzzle's shapes are numbered from 1 with no holes, and each comes from an earlier shape of the same puzzle.
6. The best shape is the first to reach the highest count. A tie doesn't take its place.
7. A shape earns its finder a point for each contact by which it beat the puzzle's best when it was published. So nobody's points ever fall, or depend on which parent anyone names, and a puzzle's points add up to its best count.
8. Nothing is published to a closed puzzle.
9. Only a host posts a puzzle, and only its present host or an admin changes it or hands it over. Its chain never changes, nor does who posted it, and it can't be removed once anyone has published a shape.
10. Nothing that a player publishes in a puzzle that they posted adds to their overall standing, whatever their role is now, and whoever hosts it. Nobody else gets those points.
11. Nobody takes a name that another account has, even a disabled or invited one, and even when two ask at once.
12. A pull moves just the beads that the rules for pulling say, and one that's refused changes nothing.
13. A shape's moves, played from its parent as that was saved, end at exactly that shape, and not at a turned or mirrored copy. They're never changed, added or removed once it's published.
14. Any shape that can be published can be published with no moves. Moves don't affect points, copies or the limit of 200, and a fold that they pass through isn't a discovery.
15. A puzzle is only handed to someone who is a host or an admin at that moment, has joined and isn't disabled. A hand-over changes nothing but its host, and one that's refused changes nothing.
16. After the window changes size, the tree's selected shape is in its frame.
17. However long a name is, and whichever way it's written, the figures and words beside it can be read, in their order.
18. A disabled account stays disabled until an admin enables it.

## Other rules
- A chain has 4 to 48 beads, and has to be able to make a contact.
- A typed chain may have spaces, hyphens and commas. Any other mark that isn't a bead, such as the 2 in HP2H, gets it refused.
- A chain that hasn't been posted yet is kept on its host's device. A fold and its moves are kept in the page's address.
- A chain can be posted only once, from either end, so that known shapes can't be discovered again.
- If a chain reads the same from both ends, a shape that's folded from the other end looks the same, and counts as a copy.
- A new shape may have fewer contacts than the one that it came from. Winning those back earns no points.
- The road to the best is its line of parents. A step on it that earned no points is a stepping stone. Records that are off the road are shown beside it, so the page accounts for every point.
- A player may publish 200 shapes in a puzzle. After that, each has to beat the best.
- Players are ranked by points alone, and those who tie share a place. A record is a shape that was the best when it was published.
- Within a place, the player with more stepping stones is listed first, and then the one with more records. Those who are level on both may be listed in one order in a puzzle, and in another overall.
- A puzzle stays open for as long as its host chooses, and can be reopened. Its shapes can still be folded once it has closed.
- A puzzle, open or closed, is handed over from its Manage screen, to anyone whom rule 15 allows but its present host. That takes effect at once, and the new host needn't accept.
- A hand-over is refused, with the reason, if the puzzle has been handed over since the name was picked, even if it has come back to the same host. The name then has to be picked again.
- The list and a puzzle's page say who hosts it now. Its straight chain still names whoever posted it.
- Hosts may play their own puzzles. In that puzzle's credit they count as anyone does. Its present host is marked "Host", and whoever posted it is marked "First host" while someone else has it.
- A host's shapes count overall in a puzzle that was handed to them, unless they posted it.
- Someone who has only published in puzzles that they posted isn't listed in the overall standings.
- A new name or title has to show as something, with no line breaks, control characters or marks that set the direction of all that follows them.
- A name or a title reads in the direction of its first letter, wherever it's shown. An older one's line breaks and control characters show as spaces.
- Names are the same if they differ only in case, spaces or characters that don't show. Look-alike letters count as different.
- Anyone may change or respell their own name. One that's given up, or whose invitation is withdrawn, is free. Inviting an address again may keep its name or give it another.
- An admin who's added from the settings takes the first free of "Admin", "Admin 2" and so on.
- Saved accounts that share a name keep it until they're renamed, and may respell it.
- Credit goes by account, and stays if that's renamed or disabled.
- A pivot moves the shorter arm. One that would put two beads in one place is refused.
- Any bead, even an end, can be pulled to an empty cell that's diagonal to it and beside one of its neighbors. If it has another neighbor that isn't beside that cell, that one moves to the fourth corner of the square, which has to be empty. Each bead beyond then takes the cell left by the bead two places ahead of it, up to the first that's already beside the one ahead.
- A refused pull says why, and names any bead that's in the way. A bead is faded only if it can neither pivot nor be pulled.
- The held bead is pulled by dragging it, by a mark on the board, by a button, or by Q, E, Z or C. A mark never covers a swing's.
- A shape's moves leave out those that were undone. If the chain comes back to lie as it did earlier, they leave out those in between. It has to face the same way, but may have crept across the grid.
- The server refuses a shape that has over 300 moves, or one that can't be made. A flip that moves nothing can't be made. It saves moves as they were sent, detours and all.
- The board publishes with no moves, and says so first, after over 300 or if its address has none that lead to its fold. It records again once the chain is back at its parent, or at a fold that the first 300 led to.
- A shape's moves are only loaded when it's selected, and play at one a second. Stepping forward from the finished shape goes to its first move. The road's Replay plays each shape's in turn, and goes straight to one that has none. It's paused from the selected shape's panel, and picking a shape ends it.
- The tree draws about 120 of a large family's shapes, which are those with the most contacts, their ancestors and the one that's selected. A line of over 40 shapes may be cut down to its last 10 and those that added a contact, with dashes where it skips. The list has them all.
- On a tree's card, a name that doesn't fit beside the gain is cut short with an ellipsis. The shape's panel has all of it. One on the road is cut short too. Anywhere else, a long name or title wraps, and a table never scrolls sideways.
- As the tree grows, its cards keep their size, and the view follows the selected shape.
- When the window changes size, the tree goes back to the selected shape at its opening size, even if the player had zoomed or dragged away. A replay goes on.
- A road to the best of over 40 steps opens with just those that earned points. A button shows the rest.
