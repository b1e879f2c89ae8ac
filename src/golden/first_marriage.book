========================================================================

                            A FAMILY HISTORY

                       The descendants of Joe Lee
                          A book for Lucy Lee
                    Family edition, not for sharing

========================================================================


HOW TO READ THIS BOOK
---------------------

Each descendant has one number and one entry, a generation at a time.
Someone who descends through two lines is numbered in the first, and the
other refers you there. A date with "about", "before", "after" or
"between" isn't known exactly. You are No. 3.

Your ancestors have numbers of their own, and you are A1. Double a
number to find that person's father, and add one for their mother.


YOUR FAMILY TREE
----------------

      Each branch leads to a parent:
        3. Lucy Lee (b. 1990)
        └─ 2. Tom Lee (b. 1950)
           ├─ 1. Joe Lee (b. 1920, d. 1999)
           └─ Ada Roe (b. 1922, d. 2001)


THE FIRST GENERATION
--------------------

1.    Joe Lee is your grandfather. He was born in 1920. Joe married Ada
      Roe in 1948. Joe died in 1999, aged about 79.

      Ada Roe is your grandmother. She was born in 1922. Ada died in
      2001, aged about 79.

      Child of Joe Lee and Ada Roe:
         2. Tom Lee (b. 1950)

      Joe's children and grandchildren:
        1. Joe Lee (b. 1920, d. 1999)
        └─ 2. Tom Lee (b. 1950)
           └─ 3. Lucy Lee (b. 1990)


THE SECOND GENERATION
---------------------

2.    Tom Lee is your father. He was born in 1950, the son of Joe Lee
      (No. 1) and Ada Roe.

      Child of Tom Lee:
         3. Lucy Lee (b. 1990)


THE THIRD GENERATION
--------------------

3.    Lucy Lee is you. She was born in 1990, the daughter of Tom Lee
      (No. 2).


YOUR PARENTS
------------

A2.   Tom Lee is your father: see No. 2.


YOUR GRANDPARENTS
-----------------

A4.   Joe Lee is your grandfather: see No. 1.

A5.   Ada Roe is your grandmother: see under No. 1. Ada married Sam Cole
      in 1940 in Hull. They divorced about 1945.


LIST OF NAMES
-------------

The numbers are those of entries, and not of pages.

Cole, Sam (b. 1918, d. 1970), the former husband of your
      grandmother: under A5
Lee, Joe (b. 1920, d. 1999), your grandfather: No. 1; A4
Lee, Lucy (b. 1990), you: No. 3
Lee, Tom (b. 1950), your father: No. 2; A2
Roe, Ada (b. 1922, d. 2001), your grandmother: under No. 1, 2; A5
