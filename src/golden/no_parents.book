========================================================================

                            A FAMILY HISTORY

                      The descendants of Lucy Lee
                          A book for Lucy Lee
                    Family edition, not for sharing

========================================================================


HOW TO READ THIS BOOK
---------------------

Each descendant has one number and one entry, a generation at a time.
Someone who descends through two lines is numbered in the first, and the
other refers you there. A date with "about", "before", "after" or
"between" isn't known exactly. You are No. 1.


THE FIRST GENERATION
--------------------

1.    Lucy Lee is you. She was born in 2014.


LIST OF NAMES
-------------

The numbers are those of entries, and not of pages.

Lee, Lucy (b. 2014), you: No. 1
