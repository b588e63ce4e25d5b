# Notes

## Rules that always hold
**Folding and publishing**
1. The chain never breaks, and never puts two beads in one place, either while it's being folded or once it's published. A pivot or a pull that's refused changes nothing.
2. A pull takes any bead, even an end, to an empty cell that's diagonal to it and beside one of its neighbors. If it has another neighbor that isn't beside that cell, that one moves to the fourth corner of the square, which has to be empty. Each bead beyond then takes the cell left by the bead two places ahead of it, up to the first that's already beside the one ahead. No other bead moves.
3. A shape's count is the number of pairs of oily beads that sit side by side without being consecutive. The server counts them itself.
4. A turned or mirrored copy of a known shape is never published, so it earns nothing. The straight chain is known from the start.
5. A shape that's new is never taken for a copy, and whoever publishes it first keeps it. Nobody can change it, remove it, or publish under another's account.
6. A puzzle's shapes are numbered from 1 with no holes, and each comes from an earlier shape of the same puzzle.
7. Nothing is published to a closed puzzle.
8. Any shape that can be published can be published with no moves. If it has moves, they lead from its parent as that was saved to exactly that shape, and not to a turned or mirrored copy. They're never changed, added or removed afterward, and a fold that they pass through isn't a discovery.

**Credit**

9. The best shape is the first to reach the highest count. A tie doesn't take its place.
10. A shape earns its finder's account a point for each contact by which it beat the puzzle's best when it was published. So nobody's points ever fall, or depend on which parent anyone names, and a puzzle's points add up to its best count.
11. Whoever posted a puzzle counts in its credit as anyone does, but gains nothing from it in the overall standings, whatever their role is now and whoever hosts it. Nobody else gets those points. Everyone else's shapes count overall, including those of a host who was handed the puzzle.

**Hosting**

12. Only a host or an admin posts a puzzle, and only its present host or an admin edits, closes, reopens, removes or hands it over. Its chain never changes, nor does who posted it, and it can't be removed once anyone has published a shape.
13. A puzzle, open or closed, is only handed to another host or admin who at that moment has joined and isn't disabled. That takes effect at once, without their accepting, and changes nothing but its host. It's refused if the puzzle has been handed over since the name was picked, even back to the same host, and the name then has to be picked again. A refusal gives its reason, and changes nothing.

**Accounts**

14. A visitor may join, sign in and read how to play, and sees no puzzles, shapes, moves or names. A player sees all of those, even once a puzzle has closed, and may publish. Only hosts and admins see email addresses, and who is disabled.
15. A host may invite a player, disable one, or delete a player's invitation. An admin may do that to anyone else. Only an admin gives out roles, or renames someone else who has joined, and nobody changes their own role.
16. A disabled account stays disabled until an admin enables it, whoever disabled it. Deleting a disabled invitation takes an admin too, since that frees its address to join again.
17. Nobody takes a name that another account has, even a disabled or invited one, and even when two ask at once.

**The page**

18. After the window changes size, the tree's selected shape is in its frame at its opening size, even if the player had zoomed or dragged away.
19. However long a name or a title is, and whichever way it's written, the figures and words beside it can be read, in their order. It reads in the direction of its first letter. A name is cut short with an ellipsis on a card of the tree or the road. Anywhere else it wraps, as a title does, and a table never scrolls sideways.

## Other rules
**Puzzles**
- A chain has 4 to 48 beads, and has to be able to make a contact. It can be posted only once, from either end, so that known shapes can't be discovered again.
- A typed chain may have spaces, hyphens and commas. Any other mark that isn't a bead, such as the 2 in HP2H, gets it refused.
- A title has up to 60 characters, and a description up to 300. A classic is offered while its chain isn't posted.
- A chain that hasn't been posted yet is kept on its host's device.
- A puzzle stays open for as long as its host chooses, and can be reopened. While it's closed, its shapes can be folded and replayed.
- The list and a puzzle's page say who hosts it now, and its straight chain names whoever posted it. In its credit, its present host is marked "Host", and whoever posted it is marked "First host" while someone else has it.

**The board**
- A refused pull says why, and names any bead that's in the way. A bead is faded only if it can neither pivot nor be pulled.
- The held bead is pulled by dragging it, by a mark on the board, by a button, or by Q, E, Z or C. A mark never covers a swing's.
- A fold and its moves are kept in the page's address.
- A shape's moves leave out those that were undone. If the chain comes back to lie as it did earlier, they leave out those in between. It has to face the same way, but may have crept across the grid.
- The board publishes with no moves, and says so first, after over 300 or if its address has none that lead to its fold. It records again once the chain is back at its parent, or at a fold that the first 300 led to.
- The server saves moves as they were sent, detours and all. It refuses one that can't be made, which includes a flip that moves nothing.
- A shape that has several faults is refused for the first of these: a closed puzzle, a missing parent, a path that isn't a fold, a copy, its moves, and the limit of 200.

**Credit**
- A new shape may have fewer contacts than the one that it came from. Winning those back earns no points.
- A record is a shape that was the best when it was published. Latest records lists the newest six, including a poster's own.
- A step on the road to the best that earned no points is a stepping stone. A road of over 40 steps opens without those, and a button shows them.
- Within a place, the player with more stepping stones is listed first, and then the one with more records. Those who are level on both go by their first shapes in a puzzle, and by their accounts' ids overall.

**The tree and replays**
- The tree draws about 120 of a large family's shapes, which are those with the most contacts, their ancestors and the one that's selected. A line of over 40 shapes may be cut down to its last 10 and those that added a contact, with dashes where it skips. The list has them all.
- The view moves to a shape that's picked from outside the tree. When a card is clicked, or the tree grows, the selected card keeps its size, and its place on the screen as far as the tree's edges allow.
- A shape's moves are only loaded when it's selected, and play at one a second. Stepping forward from the finished shape goes to its first move. The road's Replay plays each shape's in turn, and goes straight to one that has none. It's paused from the selected shape's panel, and picking a shape ends it.

**Names**
- A new name or title has to show as something, with no line breaks, control characters or marks that set the direction of all that follows them. An older one's line breaks and control characters show as spaces.
- Anyone may change or respell their own name. One that's given up, or whose invitation is withdrawn, is free. Inviting an address again may keep its name or give it another.
- A visitor who is told that a name is taken can choose another, with the same code.
- An admin who's added from the settings takes the first free of "Admin", "Admin 2" and so on.
