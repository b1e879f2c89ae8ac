========================================================================

                            A FAMILY HISTORY

                       The descendants of Sue Lee
                           A book for Ann Lee
                    Family edition, not for sharing

========================================================================


HOW TO READ THIS BOOK
---------------------

Each descendant has one number and one entry, a generation at a time.
Someone who descends through two lines is numbered in the first, and the
other refers you there. A date with "about", "before", "after" or
"between" isn't known exactly. You are No. 2.


YOUR FAMILY TREE
----------------

      Each branch leads to a parent:
        2. Ann Lee (b. 1890)
        └─ 1. Sue Lee (d. 2005)


THE FIRST GENERATION
--------------------

1.    Sue Lee is your mother. Sue died on 3 May 2005.

      Child of Sue Lee:
         2. Ann Lee (b. 1890)


THE SECOND GENERATION
---------------------

2.    Ann Lee is you. Ann was born on 3 May 1890, the child of Sue Lee
      (No. 1).


LIST OF NAMES
-------------

The numbers are those of entries, and not of pages.

Lee, Ann (b. 1890), you: No. 2
Lee, Sue (d. 2005), your mother: No. 1
