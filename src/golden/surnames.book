========================================================================

                            A FAMILY HISTORY

                  The descendants of Piet van der Berg
                          A book for Zoë Éloi
                    Family edition, not for sharing

========================================================================


HOW TO READ THIS BOOK
---------------------

Each descendant has one number and one entry, a generation at a time.
Someone who descends through two lines is numbered in the first, and the
other refers you there. A date with "about", "before", "after" or
"between" isn't known exactly. You are No. 2.


YOUR FAMILY TREE
----------------

      Each branch leads to a parent:
        2. Zoë Éloi
        ├─ 1. Piet van der Berg
        └─ Ann Lee née Smith


THE FIRST GENERATION
--------------------

1.    Piet van der Berg is your father. Piet is no longer living.

      Ann Lee née Smith is your mother. Ann is no longer living.

      Children of Piet van der Berg and Ann Lee née Smith:
         2. Zoë Éloi
         3. John Lee Jr.


THE SECOND GENERATION
---------------------

2.    Zoë Éloi is you. She was born to Piet van der Berg (No. 1) and Ann
      Lee née Smith.

3.    John Lee Jr. is your brother. He was born to Piet van der Berg
      (No. 1) and Ann Lee née Smith. John is no longer living.


LIST OF NAMES
-------------

The numbers are those of entries, and not of pages.

Éloi, Zoë, you: No. 2
Lee, Ann, née Smith, your mother: under No. 1, 2, 3
Lee, John, Jr., your brother: No. 3
van der Berg, Piet, your father: No. 1
