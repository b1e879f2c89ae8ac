========================================================================

                            A FAMILY HISTORY

                       The descendants of Hal Roe
                           A book for Mia Lee
                    Family edition, not for sharing

========================================================================


HOW TO READ THIS BOOK
---------------------

Each descendant has one number and one entry, a generation at a time.
Someone who descends through two lines is numbered in the first, and the
other refers you there. A date with "about", "before", "after" or
"between" isn't known exactly.


YOUR FAMILY TREE
----------------

      Each branch leads to a parent:
        Mia Lee
        └─ Pat Lee
           └─ Gus Lee
              ├─ Abe Lee
              └─ Ada Fox


THE FIRST GENERATION
--------------------

1.    Hal Roe is your half second cousin. He was born to Jo Roe. Hal
      married Kay Orr. They later divorced.

      Kay Orr is the former wife of your half second cousin.

      Child of Hal Roe and Kay Orr:
         2. Sam Roe


THE SECOND GENERATION
---------------------

2.    Sam Roe is your half second cousin once removed. He was born to
      Hal Roe (No. 1) and Kay Orr.


LIST OF NAMES
-------------

The numbers are those of entries, and not of pages.

Fox, Ada, your great-grandmother: at the front
Lee, Abe, your great-grandfather: at the front
Lee, Gus, your grandfather: at the front
Lee, Mia, you: at the front
Lee, Pat, your father: at the front
Orr, Kay, the former wife of your half second cousin: under No. 1,
      2
Roe, Hal, your half second cousin: No. 1
Roe, Jo, your half first cousin once removed: under No. 1
Roe, Sam, your half second cousin once removed: No. 2
