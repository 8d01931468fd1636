
85733438 12757 21 2 9550
