person joe
  name: Joe Lee
  sex: male
  born: 1920
  died: 1999

person ada
  name: Ada Roe
  sex: female
  born: 1922
  died: 2001

person sam
  name: Sam Cole
  sex: male
  born: 1918
  died: 1970

marriage ada and sam
  married: 1940 in Hull
  divorced: about 1945

marriage joe and ada
  married: 1948

person tom
  name: Tom Lee
  sex: male
  parents: joe and ada
  born: 1950

person lucy
  name: Lucy Lee
  sex: female
  parents: tom
  born: 1990
