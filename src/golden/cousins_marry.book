========================================================================

                            A FAMILY HISTORY

                      The descendants of Lucy Lee
                          A book for Lucy Lee
                    Family edition, not for sharing

========================================================================


HOW TO READ THIS BOOK
---------------------

Each descendant has one number and one entry, a generation at a time.
Someone who descends through two lines is numbered in the first, and the
other refers you there. A date with "about", "before", "after" or
"between" isn't known exactly. You are No. 1.

Your ancestors have numbers of their own, and you are A1. Double a
number to find that person's father, and add one for their mother.


YOUR FAMILY TREE
----------------

      Each branch leads to a parent:
        1. Lucy Lee
        ├─ Tom Lee
        │  └─ Abe Lee
        │     ├─ Joe Lee
        │     └─ Ann Orr
        └─ Mia Roe
           └─ Eve Lee
              ├─ Joe Lee
              └─ Ann Orr


THE FIRST GENERATION
--------------------

1.    Lucy Lee is you. She was born to Tom Lee and Mia Roe.


YOUR PARENTS
------------

A2.   Tom Lee is your father. He was born to Abe Lee (A4).

A3.   Mia Roe is your mother. She was born to Eve Lee (A7).


YOUR GRANDPARENTS
-----------------

A4.   Abe Lee is your grandfather. He was born to Joe Lee (A8) and Ann
      Orr (A9).

A7.   Eve Lee is your grandmother. She was born to Joe Lee (A8) and Ann
      Orr (A9).


YOUR GREAT-GRANDPARENTS
-----------------------

A8.   Joe Lee is your great-grandfather. He was born to Sam Lee (A16).
      He was a carter.

A9.   Ann Orr is your great-grandmother.

A14.  Joe Lee: see A8.

A15.  Ann Orr: see A9.


YOUR GREAT-GREAT-GRANDPARENTS
-----------------------------

A16.  Sam Lee is your great-great-grandfather.


LIST OF NAMES
-------------

The numbers are those of entries, and not of pages.

Lee, Abe, your grandfather: A4
Lee, Eve, your grandmother: A7
Lee, Joe, your great-grandfather: A8
Lee, Lucy, you: No. 1
Lee, Sam, your great-great-grandfather: A16
Lee, Tom, your father: under No. 1; A2
Orr, Ann, your great-grandmother: A9
Roe, Mia, your mother: under No. 1; A3
