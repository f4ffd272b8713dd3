# Notes

## Open questions about the spec
- **Should an open depot go unnamed between two shut ones?** On a large map, with shut depots in the cells to its left and right, each of its six spots is nearer to one of them. So rule 21 leaves its label off, while theirs are shown. It keeps its solid square and its tooltip. A spot straight above or below the marker would name it.

## Rules that must always hold
With closures, the rules for times, ties and bands are about the changed terrain and the open depots.

1. A depot is zero minutes from itself.
2. Every time that I'm given can be driven. It's the time of the cell before plus the cost of the step, so times never decrease along the way, and the way starts at the depot that's named.
3. No depot can get there sooner than the time that I'm given.
4. Water, cliffs, closed land and land that's cut off from every open depot get no time, and are drawn as unreachable. All other land gets a time.
5. A cell's band is its time divided by the band width, capped at the last band.
6. The picture shows each cell in its band's color, with a contour line wherever two bands meet. The whole map is on the page, and each depot, address and route is marked on its own cells. Nearby addresses never hide a depot.
7. If two depots are equally near, the one that's listed first serves the cell. But no route passes through another open depot's cell, which only matters where that cell costs 0.
8. A step costs the minutes of the cell that it enters, so a depot's own cell is free.
9. There are no diagonal steps.
10. There are 4 bands, unless I ask for another count.
11. A depot on water or a cliff is refused.
12. In a terrain that's accepted, every cell is in the column and row where my spreadsheet had it. There are two exceptions: an empty cell in a sheet of one column, and a cell with a space in it, such as `1 000`.
13. Addresses, however many, never leave a map's only depot without the name that it would have had without them.
14. Where the legend lists up to 100 bands, each has its own color, and later ones are darker.
15. No closure, delay, crawl or shut depot ever makes an address sooner than usual, or reaches one that usually isn't reached.
16. None of today's routes enters a closed cell or starts at a shut depot.
17. The usual columns are exactly what I get without `--closures`.
18. A crawl changes the cost of no cell outside its rectangle.
19. Several closures files, in any order, give the same table and picture as one file with all their lines.
20. Adding a closures line, or a file of them, never makes any address sooner.
21. A label's near end, at mid-height, is strictly nearer its own marker's center than that of any marker on another cell. For a depot's label, only other depots count.

## Other rules
- Two depots may share a cell, and then the first serves it. Places may share a name.
- A line of any file may end with LF, CR LF or CR.
- An address may be on water or a cliff. It's reported as unreachable.
- A terrain is refused if its costs add up to more than 2^63 - 1 minutes, so that no time can overflow. So are delays and crawls that take the open land over that. A delay or a crawl of any size is accepted if it only covers water, cliffs and closed land.
- A delay or a crawl's minutes are written in digits alone, like a terrain's costs, so `+3` is refused.
- A crawl's tooltip gives its own minutes, even where the land is slower.
- A closures line may be repeated, and a repeated `slow` counts each time. So does each `slow` in a file that's given twice.
- When the total cost is over the limit, the message names all the closures files, since no one line is at fault.
- The legend lists only the bands that are on the map.
- A cell is drawn from 4 to 64 pixels wide, so a map of more than 250 cells a side makes a picture that scrolls.
- A label has six spots to choose from: left or right of its marker, and level with it or a line above or below. It only takes one that keeps rule 21. Its length is a generous guess, since the viewer chooses the font.
- A depot's label takes a free spot if there is one. Otherwise, once the other depots have taken theirs, it takes the spot that covers the least of the addresses' circles, with a solid white halo, and may run into the page's margin. It's left off only if each spot would run off the page, run over another depot's square or label, or break rule 21.
- An address's label covers nothing, and is left off if there's no free spot. Every marker has a tooltip, even under a label, and an address is always in the table.
- A shut depot counts as a depot in the rules for markers and labels. But every open depot is labeled first, even one whose label has to cover addresses. Its hollow square is white inside.
- In a tooltip that rectangles share, the closed ones' lines and then the others' are each in the order of their text. A repeated line is shown each time.
- Where markers overlap, open depots cover shut ones, depots cover addresses, and otherwise later places cover earlier ones, with their tooltips. An address on a depot's own cell shows inside the top square there, and goes under any square on another cell that covers that one.
