# The shop's repairs, one to a line:   NUMBER NAME: DESCRIPTION
#
# Ticket codes hold the numbers, so never change a repair's number, or give an old number to another
# repair. Codes are shortest when the commonest repairs have the lowest numbers.

1 heel: new heel
2 sole: new sole
3 stitching: stitching
4 tip: new heel tip
5 half-sole: new half sole
6 polish: clean and polish
7 glue: reglue the sole
8 insole: new insole
9 lining: new heel lining
10 stretch: stretching
11 zipper: new zipper
12 eyelets: new eyelets
13 patch: patch the upper
14 dye: dye the leather
