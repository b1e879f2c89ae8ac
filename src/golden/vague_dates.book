========================================================================

                            A FAMILY HISTORY

                       The descendants of Ann Lee
                           A book for Ann Lee
                    Family edition, not for sharing

========================================================================


HOW TO READ THIS BOOK
---------------------

Each descendant has one number and one entry, a generation at a time.
Someone who descends through two lines is numbered in the first, and the
other refers you there. A date with "about", "before", "after" or
"between" isn't known exactly. You are No. 1.


THE FIRST GENERATION
--------------------

1.    Ann Lee is you. She was born about 1850 near York. She worked as
      an innkeeper and a weaver. Ann and Tom Roe became partners between
      1870 and 1872. They separated after 1880. Ann died on 3 March 1921
      at sea, aged about 71.

      Tom Roe is your former partner. He was born before June 1848. Tom
      died about 3 March 1900.


LIST OF NAMES
-------------

The numbers are those of entries, and not of pages.

Lee, Ann (b. about 1850, d. 1921), you: No. 1
Roe, Tom (b. before June 1848, d. about 1900), your former
      partner: under No. 1
