========================================================================

                            A FAMILY HISTORY

                      The descendants of Lucy Lee
                          A book for Lucy Lee
                    Family edition, not for sharing

========================================================================


HOW TO READ THIS BOOK
---------------------

Each descendant has one number and one entry, a generation at a time.
Someone who descends through two lines is numbered in the first, and the
other refers you there. A date with "about", "before", "after" or
"between" isn't known exactly. You are No. 1.

Your ancestors have numbers of their own, and you are A1. Double a
number to find that person's father, and add one for their mother.


YOUR FAMILY TREE
----------------

      Each branch leads to a parent:
        1. Lucy Lee
        └─ Mia Roe
           ├─ Eve Fox
           │  └─ Ida Fox
           ├─ Una Fox, by adoption
           │  ├─ Ida Fox
           │  └─ Joe Fox
           └─ Raj Roe, by adoption


THE FIRST GENERATION
--------------------

1.    Lucy Lee is you. She was born to Mia Roe.


YOUR PARENTS
------------

A3.   Mia Roe is your mother. She was born to Eve Fox (A7). She was
      adopted by Una Fox (B1) and Raj Roe (C1) in 1985.


YOUR GRANDPARENTS
-----------------

A7.   Eve Fox is your grandmother. She was born to Ida Fox (A15).


YOUR GREAT-GRANDPARENTS
-----------------------

A15.  Ida Fox is your great-grandmother.


YOUR ANCESTORS BY ADOPTION
--------------------------

B1.   Una Fox is your grandmother by adoption, and your great-aunt by
      birth. She was born to Ida Fox (A15) and Joe Fox (B2).

B2.   Joe Fox is your great-grandfather by adoption.

B3.   Ida Fox: see A15.

C1.   Raj Roe is your grandfather by adoption.


LIST OF NAMES
-------------

The numbers are those of entries, and not of pages.

Fox, Eve, your grandmother: A7
Fox, Ida, your great-grandmother: A15
Fox, Joe, your great-grandfather by adoption: B2
Fox, Una, your grandmother by adoption, and your great-aunt by
      birth: B1
Lee, Lucy, you: No. 1
Roe, Mia, your mother: under No. 1; A3
Roe, Raj, your grandfather by adoption: C1
