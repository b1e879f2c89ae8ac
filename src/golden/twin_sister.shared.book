========================================================================

                            A FAMILY HISTORY

                       The descendants of Abe Lee
                           A book for Tom Lee
                          Edition for sharing

========================================================================


HOW TO READ THIS BOOK
---------------------

Each descendant has one number and one entry, a generation at a time.
Someone who descends through two lines is numbered in the first, and the
other refers you there. A date with "about", "before", "after" or
"between" isn't known exactly. You are No. 2.

This edition leaves out the birth dates of anyone who may still be
living.


YOUR FAMILY TREE
----------------

      Each branch leads to a parent:
        2. Tom Lee (b. 1880, d. 1950)
        └─ 1. Abe Lee (b. 1850, d. 1920)


THE FIRST GENERATION
--------------------

1.    Abe Lee is your father. He was born in 1850 in Leeds. He had a
      twin sister. His mother sold baby linen from a stall in the
      market. Abe died in 1920, aged about 70.

      Child of Abe Lee:
         2. Tom Lee (b. 1880, d. 1950)


THE SECOND GENERATION
---------------------

2.    Tom Lee is you. He was born in 1880, the son of Abe Lee (No. 1).
      Tom died in 1950, aged about 70.


LIST OF NAMES
-------------

The numbers are those of entries, and not of pages.

Lee, Abe (b. 1850, d. 1920), your father: No. 1
Lee, Tom (b. 1880, d. 1950), you: No. 2
