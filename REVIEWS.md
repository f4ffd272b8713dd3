# Reviews

## 2027-01-07, after `crawl` (2b9eeb5)

No wrong time, depot or band was found. There are two bugs, both in the rectangles' tooltips, and both seen by moving the pointer in Chromium.

### Bugs

Both use a terrain of 10 rows, each of 100 cells of `1`, and these places, with the default options:

    depot 2 5 Mill Yard
    address 40 5 Farm

**1. A closed bridge says that it can be crossed, if another line has the same corners.** The closures are:

    close 80 2 85 4 Bridge
    crawl 80 2 85 4 5 Road works

- Right: pointing inside the rectangle shows `Bridge, closed`, with or without the road works. README.md says that pointing inside each rectangle "shows its name and what it does", and that closing beats a crawl. NOTES.md only lets a smaller rectangle hide another's tooltip.
- Seen: it shows only `Road works, 5 min a cell`, and the closure's name can't be seen anywhere. With `close 60 2 65 4 Flood` and `slow 60 2 65 4 3 Snow`, it shows only `Snow, +3 min`. The land is teal, and nobody is sent over it.

**2. A label blocks the tooltip of a rectangle under it.** The closures are:

    crawl 5 5 7 5 5 Road works

- Right: pointing inside the rectangle shows `Road works, 5 min a cell`. NOTES.md says that "a rectangle's tooltip shows anywhere inside its outline".
- Seen: the label `Mill Yard` lies over the rectangle and takes the pointer, at all 75 points that were tried, 2 pixels apart across the whole of it. A label has no tooltip, so nothing shows, and the road works are named nowhere else. That can happen to any small rectangle beside a depot or an address.

### For the owner to decide

Unless another is given, the terrain is `1 9 1` and the places are `depot 1 1 Mill` and `address 3 1 Farm`, so Farm usually takes 10 minutes. None of these gives a warning.

1. **Should a second `-c` be refused, or add to the first?** With `close 2 1 2 1 Bridge` in one file and `slow 2 1 2 1 3 Snow` in another, `-c first -c second` drops the first file. Farm is given 13 minutes, over the closed bridge. Many commands take the last of a repeated option, but README.md doesn't say that this one does.
2. **Should a crawl make slow land quicker?** This is the open question in NOTES.md. `crawl 2 1 2 1 5 Works` leaves Farm at 10, where the ticket's words give 6.
3. **Should a crawl cancel a delay?** `slow 2 1 2 1 3 Snow` alone gives 13, `later`. Adding the crawl of 5 gives 10, `same`, so road works make the snow vanish. That follows NOTES.md. The ticket's words give 9, and putting the delay on top of the 9 that the cell keeps would give 13.
4. **Should a line with its minutes left out be caught?** If the name begins with a number, as in `crawl 2 1 2 1 12 High Street`, that number is taken for the minutes, and Farm gets 13. `slow` does the same. So does a blank column in a places file from a spreadsheet: `address<tab><tab>2<tab>1 High Street` is put at column 2, row 1.
5. **The two spreadsheets that README.md warns of are still misread.** The terrain `1 1 000 1` gives Farm 1 minute, and a blank cell in a sheet of one column moves the rows below it up.

### What was tried

- 3,000 random jobs on maps of up to 30 by 30, against a separate model in Python. They had free cells, ties, depots that share a name or a cell, all four kinds of closure, minutes around 2^63 and 2^64, and all three line endings. The tables and the refusals for total cost agreed, and shuffling the closures changed neither the table nor the picture.
- On 261 more maps, the center of each cell was inside just one shape of the SVG, whose color had the right words in the legend.
- Badly written `crawl` lines, the largest `-w` and `-n`, and names with markup, control codes, direction codes, odd spaces and bytes that aren't UTF-8. Each was refused, or gave well-formed XML.
- Inputs through pipes and links, and `-o` naming the closures file through symbolic links, a hard link and `..`. No input was overwritten.
- 100,000 crawls, as random rectangles and as thin strips, on maps of 3,000 by 3,000, 200,000 by 20, and 2,000,000 cells in one row or column. Also 50,000 depots on one cell, with all but one shut. The worst took 5 seconds, and none took over 785 MB.

## 2027-01-07, a second look (9cc9cff)

This review looked mostly at the picture as Chromium draws it. No wrong time, depot or band was found in what's printed or saved. There are four bugs in the picture, of which the first matters most. The code hasn't changed since the review above, so its two bugs are still open.

### Bugs

The options are the defaults, unless others are given.

**1. A place's name and minutes can be written beside another place's marker.** The terrain has 8 rows of 60 cells. The first 3 rows are `~`, and the rest are `1`. The places are:

    depot 20 8 Mill Yard
    address 3 4 Bakery
    address 5 4 Forge
    address 3 3 Houseboat

- Right: each label can be told to be its own marker's, or is left off. NOTES.md lets a label move up a line, but no owner would want an unreachable address to read as another that has a time. The line below Bakery is free.
- Seen: `Bakery, 21 min` is level with the Houseboat's circle on the water, exactly where that circle's own label would go. `Houseboat, unreachable` is a line higher, beside nothing, and Bakery's circle seems to have no label. The table and the tooltips are right.
- It happens to depots too. Make every cell `1`, list `depot 3 4 Mill Yard`, `depot 3 3 North Gate` and `address 5 4 Forge`, and give the closure `shut North Gate`. The hollow square is labeled `Mill Yard`, so the only open depot reads as shut.
- It's common. With the valley's terrain and depots, and addresses on random land, a label was in another address's spot (to within 4 pixels) on 3 of 200 maps with 20 addresses, on 24 with 50, and on 111 with 100.

**2. On a large job, every route is a solid line.** The terrain is 3,000 by 3,000 cells of `1`, with `-w 100`. The places are from:

    awk 'BEGIN { print "depot 1 1 Mill Yard"; for (i = 1; i <= 5000; i++) print "address", i * 7 % 3000 + 1, i * i % 2999 + 1, "Farm", i }'

- Right: "dotted lines are the quickest routes" (README.md), and a solid line is the edge of a shade.
- Seen: Chromium draws the routes as solid dark lines, heavier than the contour lines, all through the bands. With the first 3,000 addresses they're dotted. The change comes when the routes cover about a million cells: 958,002 were dotted, and 1,066,396 on another map were solid. No other browser was tried.

**3. Markers and routes also block a rectangle's tooltip.** This is like bug 2 of the review above, but with no label in the way. The terrain has 10 rows of 250 cells. Rows 5 and 8 are `1`, and the rest are `9`. The places are `depot 2 5 Mill Yard`, `address 200 5 Farm` and `address 150 8 Toll House`, and the closures are:

    close 150 8 150 8 Bridge
    crawl 60 5 70 5 1 Road works

- Right: "a rectangle's tooltip shows anywhere inside its outline" (NOTES.md). A marker may fairly keep its own tooltip, but the closure should be named somewhere.
- Seen: the Toll House's circle takes the pointer at all 16 pixels of the Bridge, so nothing in the picture names that closure. Along the middle of the road works, the route's dots take the pointer at 19 of 44 pixels, and they have no tooltip.

**4. An address on one depot's cell covers the depot next to it.** This needs depots in neighboring cells, so it should be rare. The terrain has 10 rows of 250 cells of `1`. The closures are `shut West` and `shut East`, and the places are:

    depot 50 5 Mill Yard
    depot 49 5 West
    depot 51 5 East
    address 49 5 Bakery
    address 51 5 Forge

- Right: Mill Yard is a solid square. Rule 6 says that "nearby addresses never hide a depot", and NOTES.md only lets an address show inside the depot whose cell it's on.
- Seen: two white circles cover the middle of Mill Yard's square from side to side, and leave a little black above and below.

### For the owner to decide

The terrain is `1 9 1` and the places are `depot 1 1 Mill` and `address 3 1 Farm`, unless others are given. Each of these exits with 0 and no warning.

1. **Should a line that has swallowed another be caught?** If a file with `slow 2 1 2 1 3 Snow` has no final newline, and `cat` joins it to one with `close 2 1 2 1 Bridge`, the closure becomes part of the snow's name. Farm gets 13 minutes, over the closed bridge. Joining files is the obvious way round the second `-c` in the review above. The same happens if the lines are parted by U+2028, U+0085, a vertical tab or a form feed. A form feed also joins two rows of a terrain into one.
2. **Should the table keep its columns in order after Hebrew or Arabic names?** The picture's labels do. With `depot 1 1 צפון`, `address 3 1 חווה` and `slow 2 1 2 1 30 Snow`, the bytes are right. But shown as plain text in Chromium, the first five columns are reversed, so the usual 10 minutes come first, under Address, and today's 40 after them. A terminal that reorders such text wasn't tried.
3. **Should `shut` match a name that only looks the same?** With two depots called `Mill`, one of whose names ends in a no-break space, `shut Mill` leaves that one open and serving addresses. README.md does say "exactly that name". With only that depot, the line is refused.
4. **Should the picture and the table be allowed the same file?** `-o out > out` leaves the picture, and the table is lost.

### What was tried

- The ticket's rule that old closures files give the same result. On 1,500 random jobs without crawls, the table and the picture were byte for byte those of the build before `crawl` (1eb4fe2). They had `crawl` in names and comments, and thin maps of up to 300 cells.
- Screenshots of the valley, of markers on one cell and at the map's edges, and of four maps of 3,000 by 3,000.
- The legend's colors for every count from 1 to 100. Each was darker than the last, and `-n 1000000000` gave the same ones.
- Saving to a folder, a missing folder, a named pipe, a dangling link, a private file, `/dev/stdout` and a name of 255 bytes. Also `-` and empty paths, an input that came through `/dev/stdin` named as `-o`, and a closed standard output. Each was saved or refused, and no input was harmed.
- A million addresses, 300,000 depots, 500,000 addresses on one cell, 500,000 `close` lines, a name of 250 KB, a million free cells and a million bands. None took over 9 seconds or 1 GB. A map of 3,000 by 3,000 with random costs and `-w 1 -n 99999`, which has thousands of bands, took 12 seconds and 2.3 GB, and made a picture of 871 MB. README.md's 1 GB is for hundreds of bands.
