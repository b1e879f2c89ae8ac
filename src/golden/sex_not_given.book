========================================================================

                            A FAMILY HISTORY

                      The descendants of Lucy Lee
                          A book for Lucy Lee
                    Family edition, not for sharing

========================================================================


HOW TO READ THIS BOOK
---------------------

Each descendant has one number and one entry, a generation at a time.
Someone who descends through two lines is numbered in the first, and the
other refers you there. A date with "about", "before", "after" or
"between" isn't known exactly. You are No. 1.

Your ancestors have numbers of their own, and you are A1. Double a
number to find that person's father, and add one for their mother.


YOUR FAMILY TREE
----------------

      Each branch leads to a parent:
        1. Lucy Lee
        ├─ Mia Roe
        │  ├─ Kim Roe
        │  └─ Jo Roe
        │     └─ Jo Roe
        └─ Pat Lee
           ├─ Al Fox
           └─ Bob Lee


THE FIRST GENERATION
--------------------

1.    Lucy Lee is you. She was born to Mia Roe and Pat Lee.


YOUR PARENTS
------------

A2.   Pat Lee is your parent. Pat was born to Al Fox (A5) and Bob Lee
      (A4).

A3.   Mia Roe is your mother. She was born to Kim Roe (A6) and Jo Roe
      (A7).


YOUR GRANDPARENTS
-----------------

A4.   Bob Lee is your grandfather.

A5.   Al Fox is your grandparent.

A6.   Kim Roe is your grandparent.

A7.   Jo Roe is your grandparent. Jo was born to Jo Roe (A14).


YOUR GREAT-GRANDPARENTS
-----------------------

A14.  Jo Roe is your great-grandparent.


LIST OF NAMES
-------------

The numbers are those of entries, and not of pages.

Fox, Al, your grandparent: A5
Lee, Bob, your grandfather: A4
Lee, Lucy, you: No. 1
Lee, Pat, your parent: under No. 1; A2
Roe, Jo, your grandparent: A7
Roe, Jo, your great-grandparent: A14
Roe, Kim, your grandparent: A6
Roe, Mia, your mother: under No. 1; A3
