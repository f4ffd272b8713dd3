# Notes

## Rules that must always hold
With closures, the rules for times, ties and bands are about the changed terrain and the open depots.

1. Every time that I'm given can be driven, from the depot that's named. A depot is zero minutes from itself, and each step adds the minutes of the cell that it enters, so times never decrease along the way. There are no diagonal steps.
2. No depot can get there sooner than the time that I'm given. If two are equally near, the one that's listed first serves the cell. But no route passes through another open depot's cell, which only matters where that cell costs 0.
3. Water, cliffs, closed land and land that's cut off from every open depot get no time, and are drawn as unreachable. All other land gets a time. No route enters a closed cell or starts at a shut depot, and a depot on water or a cliff is refused.
4. In a terrain that's accepted, every cell is in the column and row where my spreadsheet had it. There are two exceptions: an empty cell in a sheet of one column, and a cell with a space in it, such as `1 000`.
5. Adding a closures line, or a file of them, to any others or to none, never makes an address sooner, or reaches one that wasn't reached.
6. The usual columns are exactly what I get without `--closures`.
7. A crawl changes the cost of no cell outside its rectangle.
8. Several closures files, in any order, give the same table and picture as one file with all their lines.
9. A cell's band is its time divided by the band width, capped at the last band. There are 4 bands, unless I ask for another count.
10. The picture shows each cell in its band's color, with a contour line wherever two bands meet. Where the legend lists up to 100 bands, each has its own color, and later ones are darker.
11. The whole map is on the page, and each depot, address and route is marked on its own cells.
12. Addresses, however many, never hide a depot, or leave a map's only depot without the name that it would have had without them.
13. A label's near end, at mid-height, is strictly nearer its own marker's center than that of any marker on another cell. For a depot's label, only other depots count.

## Other rules
### The files
- A line of any file may end with LF, CR LF or CR.
- Two depots may share a cell, and then the first serves it. Places may share a name.
- An address may be on water or a cliff. It's reported as unreachable.
- A terrain is refused if its costs add up to more than 2^63 - 1 minutes, so that no time can overflow. When delays and crawls take the open land over that, the message names all the closures files, since no one line is at fault. A delay or a crawl of any size is accepted if it only covers water, cliffs and closed land.
- A delay or a crawl's minutes are written in digits alone, like a terrain's costs, so `+3` is refused.
- A closures line or file may be repeated. A repeated `slow` counts each time, and a repeated line is shown each time in its tooltip.
- When the picture would overwrite a closures file, the message names that file as `-c` gave it. For the terrain or the places, it names the file as `-o` gave it.

### The picture
- The legend lists only the bands that are on the map.
- A cell is drawn from 4 to 64 pixels wide, so a map of more than 250 cells a side makes a picture that scrolls.
- Where markers overlap, open depots cover shut ones, depots cover addresses, and otherwise later places cover earlier ones, with their tooltips. An address on a depot's own cell shows inside the top square there, and goes under any square on another cell that covers that one. A hollow square is white inside.
- A label has six spots to choose from: left or right of its marker, and level with it or a line above or below. Its length is a generous guess, since the viewer chooses the font.
- A depot's label takes a free spot if there is one. Otherwise, once the other depots have taken theirs, it takes the spot that covers the least of the addresses' circles, with a solid white halo, and may run into the page's margin. It's left off only if each spot would run off the page, run over another depot's square or label, or break rule 13.
- A shut depot counts as a depot in the rules for markers and labels. But every open depot is labeled first, even one whose label has to cover addresses.
- An address's label covers nothing, and is left off if there's no free spot.
- A crawl's tooltip gives its own minutes, even where the land is slower.
- In a tooltip that rectangles share, the closed ones' lines and then the others' are each in the order of their text.
