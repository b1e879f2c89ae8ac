person lucy
  name: Lucy Lee
  sex: female
  parents: tom and mia
person tom
  name: Tom Lee
  sex: male
  parents: abe
person mia
  name: Mia Roe
  sex: female
  parents: eve
person abe
  name: Abe Lee
  sex: male
  parents: joe and ann
person eve
  name: Eve Lee
  sex: female
  parents: joe and ann
person joe
  name: Joe Lee
  sex: male
  parents: sam
  note: He was a carter.
person ann
  name: Ann Orr
  sex: female
person sam
  name: Sam Lee
  sex: male
