# Reviews

## 2027-01-07, after `crawl` (2b9eeb5)

No wrong time, depot or band was found. There are two bugs, both in the rectangles' tooltips, and both seen by moving the pointer in Chromium.

### Bugs

Both use a terrain of 10 rows, each of 100 cells of `1`, and these places, with the default options:

    depot 2 5 Mill Yard
    address 40 5 Farm

**1. A closed bridge says that it can be crossed, if another line has the same corners.** The closures are:

    close 80 2 85 4 Bridge
    crawl 80 2 85 4 5 Road works

- Right: pointing inside the rectangle shows `Bridge, closed`, with or without the road works. README.md says that pointing inside each rectangle "shows its name and what it does", and that closing beats a crawl. NOTES.md only lets a smaller rectangle hide another's tooltip.
- Seen: it shows only `Road works, 5 min a cell`, and the closure's name can't be seen anywhere. With `close 60 2 65 4 Flood` and `slow 60 2 65 4 3 Snow`, it shows only `Snow, +3 min`. The land is teal, and nobody is sent over it.

**2. A label blocks the tooltip of a rectangle under it.** The closures are:

    crawl 5 5 7 5 5 Road works

- Right: pointing inside the rectangle shows `Road works, 5 min a cell`. NOTES.md says that "a rectangle's tooltip shows anywhere inside its outline".
- Seen: the label `Mill Yard` lies over the rectangle and takes the pointer, at all 75 points that were tried, 2 pixels apart across the whole of it. A label has no tooltip, so nothing shows, and the road works are named nowhere else. That can happen to any small rectangle beside a depot or an address.

### For the owner to decide

Unless another is given, the terrain is `1 9 1` and the places are `depot 1 1 Mill` and `address 3 1 Farm`, so Farm usually takes 10 minutes. None of these gives a warning.

1. **Should a second `-c` be refused, or add to the first?** With `close 2 1 2 1 Bridge` in one file and `slow 2 1 2 1 3 Snow` in another, `-c first -c second` drops the first file. Farm is given 13 minutes, over the closed bridge. Many commands take the last of a repeated option, but README.md doesn't say that this one does.
2. **Should a crawl make slow land quicker?** This is the open question in NOTES.md. `crawl 2 1 2 1 5 Works` leaves Farm at 10, where the ticket's words give 6.
3. **Should a crawl cancel a delay?** `slow 2 1 2 1 3 Snow` alone gives 13, `later`. Adding the crawl of 5 gives 10, `same`, so road works make the snow vanish. That follows NOTES.md. The ticket's words give 9, and putting the delay on top of the 9 that the cell keeps would give 13.
4. **Should a line with its minutes left out be caught?** If the name begins with a number, as in `crawl 2 1 2 1 12 High Street`, that number is taken for the minutes, and Farm gets 13. `slow` does the same. So does a blank column in a places file from a spreadsheet: `address<tab><tab>2<tab>1 High Street` is put at column 2, row 1.
5. **The two spreadsheets that README.md warns of are still misread.** The terrain `1 1 000 1` gives Farm 1 minute, and a blank cell in a sheet of one column moves the rows below it up.

### What was tried

- 3,000 random jobs on maps of up to 30 by 30, against a separate model in Python. They had free cells, ties, depots that share a name or a cell, all four kinds of closure, minutes around 2^63 and 2^64, and all three line endings. The tables and the refusals for total cost agreed, and shuffling the closures changed neither the table nor the picture.
- On 261 more maps, the center of each cell was inside just one shape of the SVG, whose color had the right words in the legend.
- Badly written `crawl` lines, the largest `-w` and `-n`, and names with markup, control codes, direction codes, odd spaces and bytes that aren't UTF-8. Each was refused, or gave well-formed XML.
- Inputs through pipes and links, and `-o` naming the closures file through symbolic links, a hard link and `..`. No input was overwritten.
- 100,000 crawls, as random rectangles and as thin strips, on maps of 3,000 by 3,000, 200,000 by 20, and 2,000,000 cells in one row or column. Also 50,000 depots on one cell, with all but one shut. The worst took 5 seconds, and none took over 785 MB.
