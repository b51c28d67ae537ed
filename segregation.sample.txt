# A sample segregation table, for trying the server. Don't load a vessel by it.
#
# It's modeled on the IMDG Code's general table, with every degree of segregation treated as "not
# next to", but it hasn't been checked against the Code. It leaves out the rules for explosives among
# themselves, and for particular substances.
#
# A line forbids the class before the colon next to each of those after it. List a pair just once.
# The table ends with the line END, so that a copy that's cut short is noticed.
1.1: 2.1 2.2 2.3 3 4.1 4.2 4.3 5.1 5.2 6.1 6.2 7 8
1.2: 2.1 2.2 2.3 3 4.1 4.2 4.3 5.1 5.2 6.1 6.2 7 8
1.3: 2.1 2.2 2.3 3 4.1 4.2 4.3 5.1 5.2 6.1 6.2 7 8
1.4: 2.1 2.2 2.3 3 4.1 4.2 4.3 5.1 5.2 6.2 7 8
1.5: 2.1 2.2 2.3 3 4.1 4.2 4.3 5.1 5.2 6.1 6.2 7 8
1.6: 2.1 2.2 2.3 3 4.1 4.2 4.3 5.1 5.2 6.1 6.2 7 8
2.1: 3 4.1 4.2 4.3 5.1 5.2 6.2 7 8
2.2: 3 4.2 5.2 6.2 7
2.3: 3 4.2 5.2 6.2 7
3: 4.2 4.3 5.1 5.2 6.2 7
4.1: 4.2 5.1 5.2 6.2 7 8
4.2: 4.3 5.1 5.2 6.1 6.2 7 8
4.3: 5.1 5.2 6.2 7 8
5.1: 5.2 6.1 6.2 7 8
5.2: 6.1 6.2 7 8
6.1: 6.2
6.2: 7 8
7: 8
END
