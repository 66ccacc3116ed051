# A list with choices. Each stands below its repair:   choice NUMBER REPAIR, QUESTION: NAME
#
# Ticket codes hold the numbers, so never change a number, or give an old one to anything else.

1 heel: new heel

2 sole: new sole
choice 15 sole, material: leather
choice 16 sole, material: rubber
choice 17 sole, color: black
choice 18 sole, color: natural

3 stitching: stitching

14 dye: dye the leather
choice 19 dye, color: black
choice 20 dye, color: dark brown
