========================================================================

                            A FAMILY HISTORY

                       The descendants of Abe Lee
                           A book for Eve Lee
                    Family edition, not for sharing

========================================================================


HOW TO READ THIS BOOK
---------------------

Each descendant has one number and one entry, a generation at a time.
Someone who descends through two lines is numbered in the first, and the
other refers you there. A date with "about", "before", "after" or
"between" isn't known exactly. You are No. 6.


YOUR FAMILY TREE
----------------

      Each branch leads to a parent:
        6. Eve Lee (b. 1890)
        ├─ 5. Di Roe
        │  └─ 3. Bea Lee (b. 1832)
        │     └─ 1. Abe Lee
        └─ 4. Cy Lee
           └─ 2. Al Lee (b. 1830)
              └─ 1. Abe Lee


THE FIRST GENERATION
--------------------

1.    Abe Lee is your great-grandfather.

      Children of Abe Lee:
         2. Al Lee (b. 1830)
         3. Bea Lee (b. 1832)

      Abe's children and grandchildren:
        1. Abe Lee
        ├─ 2. Al Lee (b. 1830)
        │  └─ 4. Cy Lee
        └─ 3. Bea Lee (b. 1832)
           └─ 5. Di Roe


THE SECOND GENERATION
---------------------

2.    Al Lee is your grandfather. He was born in 1830, the son of Abe
      Lee (No. 1).

      Child of Al Lee:
         4. Cy Lee

      Al's children and grandchildren:
        2. Al Lee (b. 1830)
        └─ 4. Cy Lee
           └─ 6. Eve Lee (b. 1890)

3.    Bea Lee is your grandmother. She was born in 1832, the daughter of
      Abe Lee (No. 1).

      Child of Bea Lee:
         5. Di Roe

      Bea's children and grandchildren:
        3. Bea Lee (b. 1832)
        └─ 5. Di Roe
           └─ 6. Eve Lee (b. 1890)


THE THIRD GENERATION
--------------------

4.    Cy Lee is your father. He was born to Al Lee (No. 2). Cy married
      Di Roe (No. 5) in 1888.

      Child of Cy Lee and Di Roe (No. 5):
         6. Eve Lee (b. 1890)

5.    Di Roe is your mother. She was born to Bea Lee (No. 3). Di married
      Cy Lee (No. 4) in 1888.

      Child of Di Roe and Cy Lee (No. 4):
          - Eve Lee (b. 1890): see No. 6, listed under Cy Lee (No. 4)


THE FOURTH GENERATION
---------------------

6.    Eve Lee is you. She was born in 1890, the daughter of Di Roe
      (No. 5) and Cy Lee (No. 4).


LIST OF NAMES
-------------

The numbers are those of entries, and not of pages.

Lee, Abe, your great-grandfather: No. 1
Lee, Al (b. 1830), your grandfather: No. 2
Lee, Bea (b. 1832), your grandmother: No. 3
Lee, Cy, your father: No. 4
Lee, Eve (b. 1890), you: No. 6
Roe, Di, your mother: No. 5
