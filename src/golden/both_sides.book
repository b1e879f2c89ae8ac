========================================================================

                            A FAMILY HISTORY

                       The descendants of Abe Lee
                          A book for Lucy Lee
                    Family edition, not for sharing

========================================================================


HOW TO READ THIS BOOK
---------------------

Each descendant has one number and one entry, a generation at a time.
Someone who descends through two lines is numbered in the first, and the
other refers you there. A date with "about", "before", "after" or
"between" isn't known exactly. You are No. 3.

Your ancestors have numbers of their own, and you are A1. Double a
number to find that person's father, and add one for their mother.


YOUR FAMILY TREE
----------------

      Each branch leads to a parent:
        3. Lucy Lee (b. 2014)
        ├─ 2. Tom Lee (b. 1980)
        │  └─ 1. Abe Lee (b. 1950)
        └─ Mia Roe (b. 1982)
           ├─ Eve Fox (b. 1948)
           │  └─ Ida Fox (b. 1920, d. 1999)
           └─ Raj Roe (b. about 1941, d. 2010)


THE FIRST GENERATION
--------------------

1.    Abe Lee is your grandfather. He was born in 1950.

      Child of Abe Lee:
         2. Tom Lee (b. 1980)

      Abe's children and grandchildren:
        1. Abe Lee (b. 1950)
        └─ 2. Tom Lee (b. 1980)
           └─ 3. Lucy Lee (b. 2014)


THE SECOND GENERATION
---------------------

2.    Tom Lee is your father. He was born in 1980, the son of Abe Lee
      (No. 1).

      Mia Roe is your mother. She was born in 1982, the daughter of Eve
      Fox and Raj Roe.

      Child of Tom Lee and Mia Roe:
         3. Lucy Lee (b. 2014)


THE THIRD GENERATION
--------------------

3.    Lucy Lee is you. She was born on 5 May 2014, the daughter of Tom
      Lee (No. 2) and Mia Roe.


YOUR PARENTS
------------

A2.   Tom Lee is your father: see No. 2.

A3.   Mia Roe is your mother: see under No. 2.


YOUR GRANDPARENTS
-----------------

A4.   Abe Lee is your grandfather: see No. 1.

A6.   Raj Roe is your grandfather. He was born about 1941 in Pune. He
      worked as a printer. Raj married Eve Fox (A7) in 1975. They
      divorced in 1990. Raj married Una Day in 1995. He kept bees. He
      owed money. Raj died on 3 March 2010 in Hull, aged about 69.

A7.   Eve Fox is your grandmother. She was born on 9 June 1948 in York,
      the daughter of Ida Fox (A15). Eve married Raj Roe (A6) in 1975.
      They divorced in 1990.


YOUR GREAT-GRANDPARENTS
-----------------------

A15.  Ida Fox is your great-grandmother. She was born in 1920. Ida died
      in 1999, aged about 79.


LIST OF NAMES
-------------

The numbers are those of entries, and not of pages.

Day, Una, the wife of your grandfather: under A6
Fox, Eve (b. 1948), your grandmother: under No. 2; A7
Fox, Ida (b. 1920, d. 1999), your great-grandmother: A15
Lee, Abe (b. 1950), your grandfather: No. 1; A4
Lee, Lucy (b. 2014), you: No. 3
Lee, Tom (b. 1980), your father: No. 2; A2
Roe, Mia (b. 1982), your mother: under No. 2, 3; A3
Roe, Raj (b. about 1941, d. 2010), your grandfather: under No. 2;
      A6
