========================================================================

                            A FAMILY HISTORY

                       The descendants of Abe Lee
                           A book for Ann Lee
                          Edition for sharing

========================================================================


HOW TO READ THIS BOOK
---------------------

Each descendant has one number and one entry, a generation at a time.
Someone who descends through two lines is numbered in the first, and the
other refers you there. A date with "about", "before", "after" or
"between" isn't known exactly. You are No. 2.

This edition leaves out the birth dates of anyone who may still be
living.


YOUR FAMILY TREE
----------------

      Each branch leads to a parent:
        2. Ann Lee (d. after 1760)
        └─ 1. Abe Lee (b. after 1690)


THE FIRST GENERATION
--------------------

1.    Abe Lee is your father. He was born after 1690 in Ely. He was a
      carter.

      Child of Abe Lee:
         2. Ann Lee (d. after 1760)

      Abe's children and grandchildren:
        1. Abe Lee (b. after 1690)
        └─ 2. Ann Lee (d. after 1760)
           └─ 3. Kit Roe


THE SECOND GENERATION
---------------------

2.    Ann Lee is you. She was born in Leeds, the daughter of Abe Lee
      (No. 1). Ann married Tom Roe in 1750. She kept bees. Ann died
      after 1760 in York.

      Tom Roe is your husband. Tom died in 1780.

      Child of Ann Lee and Tom Roe:
         3. Kit Roe


THE THIRD GENERATION
--------------------

3.    Kit Roe is your son. He was born in Hull, the son of Ann Lee
      (No. 2) and Tom Roe. Kit married Eve Fox after 1770.

      Eve Fox is the wife of your son.


LIST OF NAMES
-------------

The numbers are those of entries, and not of pages.

Fox, Eve, the wife of your son: under No. 3
Lee, Abe (b. after 1690), your father: No. 1
Lee, Ann (d. after 1760), you: No. 2
Roe, Kit, your son: No. 3
Roe, Tom (d. 1780), your husband: under No. 2, 3
