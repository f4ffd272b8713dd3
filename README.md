# isochrone

This command shows a dispatcher how far couriers can get from their depots. You give it a grid of terrain costs, and a list of depots and addresses. It finds the travel time from the nearest depot to every cell, saves an SVG map that's shaded in bands with contour lines between them, and prints which depot serves each address. It can also compare a day of closed roads with the usual.

## Running it

From the project's top folder, build it and run it on the example valley:

    stet build
    tmp/main examples/valley.terrain examples/valley.places -o tmp/valley.svg

It prints this table:

```
Address        Depot            Minutes
Larch Farm     Mill Yard             35
Ferry Inn      Mill Yard             38
Sheepfold      Mill Yard             44
Heron Island   -            unreachable
Weir Cottage   Quarry Road           37
High Tor       North Gate            56
Cider Press    Quarry Road           44
The Hermitage  -            unreachable
```

Open tmp/valley.svg in a browser. Squares are depots, circles are addresses, and dotted lines are the quickest routes. In a town, a depot's name is written over the circles around it. A label's near end is always nearest its own marker, though for a depot's, only depots count. A label with no such room is left off, and pointing at the marker shows it.

| Option | Meaning |
|-|-|
| `-o`, `--out FILE` | Where to save the picture. It's required, and can't be one of the inputs. |
| `-w`, `--band-width MINUTES` | The minutes in each band, 20 by default. |
| `-n`, `--bands COUNT` | How many bands there are, 4 by default. The last holds all later times. |
| `-c`, `--closures FILE` | Today's closed roads, slow going and shut depots, to compare with the usual. It may be repeated, and every file counts. |

Any other option that's repeated takes its last value.

With 10 or fewer bands asked for, a band has the same color on every map, so two maps can be compared. With more, the colors spread over just the bands that are on the map: if there are k of those, they take the colors of `-n k`, in order.

It exits with 2 for bad options or input, and with 3 if output couldn't be written.

## The terrain and the places

The terrain has a row on each line, with spaces or a tab between cells. A cell is the whole minutes that it takes to cross, which may be 0, or `~` for water, or `^` for a cliff. A courier steps up, down, left or right, and pays for each cell that they enter.

    1 1 2 ~ 3
    1 ^ 2 1 3
    1 4 4 ~ 9

Columns may be lined up with spaces, but not with runs of tabs. A tab with nothing but spaces between it and the tab before it, or the start of its line, marks an empty cell, as in a file from a spreadsheet. An empty cell is refused if a written one follows it on its line, and so is a line of empty cells that has a row anywhere after it. Tabs after a row's last cell or after the last row are ignored, as are lines that are empty or only spaces.

Two kinds of spreadsheet are misread without a warning, because they look like text that's allowed:
- In a sheet of one column, an empty cell is saved as an empty line. That's ignored, so the rows below it move up.
- A cell with a space in it, such as `1 000`, is read as two cells. That's only refused if it leaves the rows uneven.

The places file has a column, a row and a name for each depot and address. Columns and rows count from 1 at the top left. A line that begins with `#` is a comment.

    depot 1 1 Mill Yard
    address 5 3 Hill Farm

## Closures

When a bridge floods or a depot shuts, list what's changed in a third file, such as examples/valley.closures:

    # close, two opposite corners, name
    close 41 15 43 16 Mill Bridge
    close 40 47 45 50 Landslide

    # slow, two opposite corners, extra minutes for each cell, name
    slow 1 1 20 9 3 Snow

    # shut, a depot's name
    shut North Gate

It has comments, spacing and names like the places file. It may be empty, and its order doesn't matter.
- `close COLUMN ROW COLUMN ROW NAME` closes the land in a rectangle, which includes both corners. Nobody enters a closed cell, so an address on one is unreachable, and a depot on one is shut.
- `slow COLUMN ROW COLUMN ROW MINUTES NAME` adds whole minutes, 0 or more, to each cell of land in a rectangle. Overlaps add up, and closing beats slowing. Water and cliffs stay as they are.
- `crawl COLUMN ROW COLUMN ROW MINUTES NAME` makes each cell of land in a rectangle take at least that many whole minutes, as in `crawl 17 14 30 18 5 Road works`. A cell takes the greater of its usual minutes and its slowest crawl, plus all its delays. So under a crawl of 5 and a delay of 3, a cell of 1 takes 8, and a cell of 9 takes 12. Closing beats a crawl, and water and cliffs stay as they are.
- `shut NAME` shuts every depot with exactly that name. A shut depot serves nothing, but others may pass through its cell.

Give it with `-c`:

    tmp/main examples/valley.terrain examples/valley.places -o tmp/today.svg -c examples/valley.closures

```
Address        Depot            Minutes  Usual depot  Usual minutes  Change
Larch Farm     Mill Yard             57  Mill Yard               35  later
Ferry Inn      Mill Yard             38  Mill Yard               38  same
Sheepfold      Mill Yard             44  Mill Yard               44  same
Heron Island   -            unreachable  -              unreachable  same
Weir Cottage   Quarry Road           37  Quarry Road             37  same
High Tor       Quarry Road           57  North Gate              56  moved
Cider Press    -            unreachable  Quarry Road             44  lost
The Hermitage  -            unreachable  -              unreachable  same

1 lost, 1 moved, 1 later, 5 same
```

The first three columns are today's answer, and the usual ones are the answer without closures. Change is the first of these that fits:

| Change | Meaning |
|-|-|
| `lost` | It's usually reached, but not today. |
| `moved` | Another depot serves it, even one with the same name or minutes. |
| `later` | It takes more minutes. |
| `same` | Anything else, including an address that's never reached. |

The picture shows today's bands, routes and minutes. Closed land is teal, and a shut depot is a hollow square. Each rectangle has a dashed outline, and pointing inside it shows its name and what it does, such as `Road works, 5 min a cell`. Rectangles on exactly the same cells share a tooltip, with a line for each, and closed ones first. Labels and routes never block a tooltip, but two things do:
- A marker keeps its own tooltip over a rectangle, so a rectangle that's wholly under markers shows nothing.
- Where rectangles on different cells overlap, only the smallest one's tooltip shows.

Closures may be kept in several files, as in `-c weather -c roads`. They count as if their lines were in one file, in any order, and a file's last line needs no newline.

A file is refused, with its name and the line's number, for any other line, a corner off the map or a `shut` name that no depot has. The files are refused together if their delays and crawls take the open land's total cost over 2^63 - 1 minutes. If every depot is shut, that's no error, and everything is unreachable.

## Limits

- A name runs to the end of its line. So if you join two files, and the first doesn't end with a newline, the second's first line becomes part of a name and is lost. Repeating `-c` avoids that.
- If a number is left out, and the name begins with one, that's taken for it. So `crawl 2 1 2 1 12 High Street` is a crawl of 12 minutes called High Street.
- A depot that's hemmed in by others, open or shut, may go unlabeled. It keeps its square and its tooltip.
- Chromium draws the routes as solid lines once they cover about a million cells.
- A map of 3,000 by 3,000 cells takes about 3 seconds and 450 MB, and nearly twice that with closures. If it's speckled with water or has hundreds of bands, it can take 1 GB, and make a picture of 300 MB that a browser needs minutes to open. With thousands of bands, it took 12 seconds and 2.3 GB.

## What's proved, and what's only tested

What's proved holds for every input that's accepted. The proofs start from the terrain, places and closures as they were read, and don't reach what's printed or saved. Those two ends are tested, on examples and by comparing the whole command with a slow model on generated maps.

### The times can be driven, and none could be quicker

It's proved that:
- Depots have time zero. Any other reached cell's time is that of the cell before it on its route, plus the cost of the step, so times never decrease along a route.
- Each route starts at the depot that's named, goes over land by steps up, down, left or right, and passes through no other depot's cell.
- No route from any depot is quicker. Of depots that are equally near, the one that's listed first serves the cell. But a depot can't win a tie by a route that enters another depot's cell, if that cell costs 0.
- A cell has a time exactly if some route from a depot reaches it, so water, cliffs and cut-off land have none.
- The search ends without a crash or an overflow. Outside the search, indexes and sums are checked at run time.

### Today's times respect every closure

It's proved that:
- Every closures file that's given is read, and today is planned from all the closures that were found in them.
- The land in each `close` rectangle is closed. Open land takes the greater of its usual minutes and the slowest crawl over it, plus all the delays over it. Water and cliffs are unchanged, and a crawl changes the cost of no cell outside its rectangle.
- A depot is open unless `shut` names it or its cell is closed. The rules for times above hold for today's terrain and the open depots, which keep their order for ties. No route enters a closed cell or starts at a shut depot.
- No cell is reached sooner than usual, or reached only today. Nor does adding a line, or a file of them, ever make a cell sooner or reach a new one.

It's only tested that neither the closures' order nor how they're split among files changes the table or the picture, and that delays and crawls are refused only when the open land's total is over the limit.

### The table gives those times

It's proved that:
- The table's code is given all the places and the right times, which with closures are both today's and the usual ones.
- The rows have each address in order, with the name of the depot that serves it and its minutes, or else "unreachable".
- With closures, a row has today's answer, and its usual columns match the table without closures.

It's only tested that those rows are lined up and printed, that `-c` prints the table that compares them, and that the Change column and the count are right.

### The picture shows those times

It's proved that:
- The picture's code is given all the places, the band width and count that were asked for, and the right times, which with closures are today's.
- A cell's band is its time divided by the band width, capped at the last band. A cell with no time has no band, and is rightly classed as water, a cliff, closed land or cut-off land.

All of the drawing is only tested. The tests read the saved SVG back, work out where each shape lands on the page, and compare that with the model, at four sizes of cell.
- **Bands.** Nothing is cut off, and the center of each cell has its band's color or an unreachable one. A thin line runs between two cells exactly if their shades differ, and the legend has the right words for each color on the map. Up to 100 bands on a map have a color each, darker than the last, however many were asked for.
- **Markers and routes.** Each place has its marker on its cell, and shut depots are hollow and under the open ones. No address hides any more of a depot on another cell than other depots do. The dots lead from each address to its depot in the time that's given.
- **Rectangles and tooltips.** Each rectangle has its outline, under the markers and labels, and its line in a tooltip. Pointing at any of five points in a cell finds the top marker, or else the smallest rectangle, through any label or route.
- **Labels.** Each label's near end is nearer its own marker than any other that counts. No text runs into another or a marker, even in capitals or wide characters, except that a depot's label may cover addresses if it has no free room. A name that runs from right to left doesn't move or reverse the minutes after it.
- **Depots in towns.** A depot, open or shut, is named wherever other depots and the page's edge leave room that's nearest to it, with a few pixels to spare. Addresses never cost a map's only depot its name, and a shut depot's label never takes room from an open one's.

The reader is the tests' own and not a browser, and it takes text to be as wide as in bold Arial. In a wider font, labels may touch. Lines are smoothed, so near a band's edge a cell's corners may take its neighbor's color. With more than 100 bands on a map, two may share a color.

### Your files are read as written, and kept safe

It's proved that an accepted terrain is a rectangle whose costs can't overflow, and that accepted places are on the map, with at least one depot and every depot on land.

The rest is only tested:
- Good files and options are accepted, and the costs, names and positions are the ones that were written. Places and closures that are written alike are read alike.
- Every way to leave cells blank in a spreadsheet of 3 by 4 either keeps each cell in its place or is refused.
- The picture never overwrites an input, and a crash or a failing disk leaves the old picture or the whole new one.
