========================================================================

                            A FAMILY HISTORY

                       The descendants of Ann Lee
                           A book for Ann Lee
                          Edition for sharing

========================================================================


HOW TO READ THIS BOOK
---------------------

Each descendant has one number and one entry, a generation at a time.
Someone who descends through two lines is numbered in the first, and the
other refers you there. A date with "about", "before", "after" or
"between" isn't known exactly. You are No. 1.

This edition leaves out the birth dates of anyone who may still be
living.


THE FIRST GENERATION
--------------------

1.    Ann Lee is you. She plays the cello. She sells baby linen.


LIST OF NAMES
-------------

The numbers are those of entries, and not of pages.

Lee, Ann, you: No. 1
