========================================================================

                            A FAMILY HISTORY

                       The descendants of Tom Lee
                          A book for Lucy Lee
                          Edition for sharing

========================================================================


HOW TO READ THIS BOOK
---------------------

Each descendant has one number and one entry, a generation at a time.
Someone who descends through two lines is numbered in the first, and the
other refers you there. A date with "about", "before", "after" or
"between" isn't known exactly. You are No. 2.

This edition leaves out the birth dates of anyone who may still be
living.

Your ancestors have numbers of their own, and you are A1. Double a
number to find that person's father, and add one for their mother.


YOUR FAMILY TREE
----------------

      Each branch leads to a parent:
        2. Lucy Lee
        ├─ 1. Tom Lee
        └─ Mia Roe
           └─ Raj Roe


THE FIRST GENERATION
--------------------

1.    Tom Lee is your father. Tom married Mia Roe in 1988 in York. He
      has walked the Pennine Way twice.

      Mia Roe is your mother. She was born to Raj Roe. She grows
      dahlias.

      Child of Tom Lee and Mia Roe:
         2. Lucy Lee


THE SECOND GENERATION
---------------------

2.    Lucy Lee is you. She was born to Tom Lee (No. 1) and Mia Roe. She
      worked as a teacher. She plays the cello. Her cat is called Moth.


YOUR PARENTS
------------

A2.   Tom Lee is your father: see No. 1.

A3.   Mia Roe is your mother: see under No. 1.


YOUR GRANDPARENTS
-----------------

A6.   Raj Roe is your grandfather. He keeps bees.


LIST OF NAMES
-------------

The numbers are those of entries, and not of pages.

Lee, Lucy, you: No. 2
Lee, Tom, your father: No. 1; A2
Roe, Mia, your mother: under No. 1, 2; A3
Roe, Raj, your grandfather: under No. 1; A6
