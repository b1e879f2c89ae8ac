person lucy
  name: Lucy Lee
  sex: female
  parents: mia and pat
person mia
  name: Mia Roe
  sex: female
  parents: kim and jo
person pat
  name: Pat Lee
  parents: al and bob
person kim
  name: Kim Roe
person jo
  name: Jo Roe
  parents: jo2
person jo2
  name: Jo Roe
person al
  name: Al Fox
person bob
  name: Bob Lee
  sex: male
