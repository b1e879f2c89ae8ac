person abe
  name: Abe Lee
  sex: male
  born: after 1690 in Ely
  note: He was a carter.

person ann
  name: Ann Lee
  sex: female
  parents: abe
  born: in Leeds
  died: after 1760 in York
  note: She kept bees.

person tom
  name: Tom Roe
  sex: male
  died: 1780

marriage ann and tom
  married: 1750

person kit
  name: Kit Roe
  sex: male
  parents: ann and tom
  born: in Hull

person eve
  name: Eve Fox
  sex: female
  note: She sang.

marriage kit and eve
  married: after 1770
