# depot or address, column, row, name
depot 16 18 Mill Yard
depot 63 9 North Gate
depot 51 38 Quarry Road

address 6 4 Larch Farm
address 33 6 Ferry Inn
address 5 35 Sheepfold
address 21 47 Heron Island
address 41 23 Weir Cottage
address 74 30 High Tor
address 42 49 Cider Press
address 72 44 The Hermitage
