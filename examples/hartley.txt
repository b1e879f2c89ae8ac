# An invented family. Lines that begin with # are comments.
title: The Hartleys of Leeds

person william
  name: William Hartley
  sex: male
  born: about 1868 in Leeds
  died: 3 March 1941 in Leeds
  occupation: wool sorter
  note: He walked to the mill every day for fifty years, and kept pigeons
    on the wash-house roof.

person ann
  name: Ann Whitaker
  sex: female
  born: 12 June 1871 in Otley
  died: 9 February 1899 in Leeds

person clara
  name: Clara Booth
  sex: female
  born: between 1874 and 1877
  died: before 1939

marriage william and ann
  married: 4 April 1893 in Otley
marriage william and clara
  married: 1901

person thomas
  name: Thomas Hartley
  sex: male
  parents: william and ann
  born: 20 January 1894 in Leeds
  died: 2 November 1970 in York
  occupation: engine driver
  private note: He ran off to sea at fifteen, and never spoke of it.

person edith
  name: Edith Hartley
  sex: female
  parents: william and ann
  born: May 1897
  died: 1985 in Whitby
  occupation: schoolteacher

person albert
  name: Albert Hartley
  sex: male
  parents: william and clara
  born: 1903?
  died: 1942 at sea

person may
  name: May Oakes
  sex: female
  born: 1898
  died: 1980

person pieter
  name: Pieter /van der Berg/
  sex: male
  born: about 1895 in Rotterdam
  died: yes

marriage thomas and may
  married: 1920 in York
marriage edith and pieter
  married: about 1922

person george
  name: George Hartley
  sex: male
  parents: thomas and may
  born: 8 August 1923 in York
  died: 30 July 2004 in York

person rose
  name: Rose /van der Berg/
  sex: female
  parents: edith and pieter
  born: 1926 in Whitby
  died: 2011

person jan
  name: Jan /van der Berg/
  sex: male
  parents: edith and pieter
  born: 1929
  died: 1999

marriage george and rose
  married: 17 June 1950 in Whitby

person nora
  name: Nora Hartley
  sex: female
  parents: george and rose
  born: 14 February 1953 in York
  occupation: librarian
  note: She gathered everything in this book.

person hugh
  name: Hugh Ellis
  sex: male
  born: 1951

marriage nora and hugh
  married: 1976 in York
  divorced: 1995

person karin
  name: Karin /van der Berg/
  sex: female
  parents: jan
  born: 1958

person sam
  name: Sam /van der Berg/
  parents: karin
  born: 1988

person david
  name: David Ellis
  sex: male
  parents: nora and hugh
  born: 2 October 1979 in York

person kate
  name: Kate Ellis
  sex: female
  born: 23 March 1982 in Hull

adoption kate by nora and hugh
  adopted: September 1982

person priya
  name: Priya Nair
  sex: female
  born: 1981

partnership david and priya
  began: 2008

person lucy
  name: Lucy Ellis
  sex: female
  parents: david and priya
  born: 5 May 2014 in Sheffield

person owen
  name: Owen Ellis
  sex: male
  parents: kate
  born: 19 December 2017
