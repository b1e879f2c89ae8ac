========================================================================

                            A FAMILY HISTORY

                       The descendants of Abe Lee
                          A book for Lucy Lee
                          Edition for sharing

========================================================================


HOW TO READ THIS BOOK
---------------------

Each descendant has one number and one entry, a generation at a time.
Someone who descends through two lines is numbered in the first, and the
other refers you there. A date with "about", "before", "after" or
"between" isn't known exactly. You are No. 3.

This edition leaves out the birth dates of anyone who may still be
living.

Your ancestors have numbers of their own, and you are A1. Double a
number to find that person's father, and add one for their mother.


YOUR FAMILY TREE
----------------

      Each branch leads to a parent:
        3. Lucy Lee
        ├─ 2. Tom Lee
        │  └─ 1. Abe Lee
        └─ Mia Roe
           ├─ Eve Fox
           │  └─ Ida Fox (b. 1920, d. 1999)
           └─ Raj Roe (b. about 1941, d. 2010)


THE FIRST GENERATION
--------------------

1.    Abe Lee is your grandfather.

      Child of Abe Lee:
         2. Tom Lee

      Abe's children and grandchildren:
        1. Abe Lee
        └─ 2. Tom Lee
           └─ 3. Lucy Lee


THE SECOND GENERATION
---------------------

2.    Tom Lee is your father. He was born to Abe Lee (No. 1).

      Mia Roe is your mother. She was born to Eve Fox and Raj Roe.

      Child of Tom Lee and Mia Roe:
         3. Lucy Lee


THE THIRD GENERATION
--------------------

3.    Lucy Lee is you. She was born to Tom Lee (No. 2) and Mia Roe.


YOUR PARENTS
------------

A2.   Tom Lee is your father: see No. 2.

A3.   Mia Roe is your mother: see under No. 2.


YOUR GRANDPARENTS
-----------------

A4.   Abe Lee is your grandfather: see No. 1.

A6.   Raj Roe is your grandfather. He was born about 1941 in Pune. He
      worked as a printer. Raj married Eve Fox (A7) in 1975. They
      divorced in 1990. Raj married Una Day in 1995. He kept bees. Raj
      died on 3 March 2010 in Hull, aged about 69.

A7.   Eve Fox is your grandmother. She was born to Ida Fox (A15). Eve
      married Raj Roe (A6) in 1975. They divorced in 1990.


YOUR GREAT-GRANDPARENTS
-----------------------

A15.  Ida Fox is your great-grandmother. She was born in 1920. Ida died
      in 1999, aged about 79.


LIST OF NAMES
-------------

The numbers are those of entries, and not of pages.

Day, Una, the wife of your grandfather: under A6
Fox, Eve, your grandmother: under No. 2; A7
Fox, Ida (b. 1920, d. 1999), your great-grandmother: A15
Lee, Abe, your grandfather: No. 1; A4
Lee, Lucy, you: No. 3
Lee, Tom, your father: No. 2; A2
Roe, Mia, your mother: under No. 2, 3; A3
Roe, Raj (b. about 1941, d. 2010), your grandfather: under No. 2;
      A6
