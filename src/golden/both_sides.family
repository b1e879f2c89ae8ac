person lucy
  name: Lucy Lee
  sex: female
  parents: tom and mia
  born: 5 May 2014
person tom
  name: Tom Lee
  sex: male
  parents: abe
  born: 1980
person abe
  name: Abe Lee
  sex: male
  born: 1950
person mia
  name: Mia Roe
  sex: female
  parents: eve and raj
  born: 1982
person raj
  name: Raj Roe
  sex: male
  born: about 1941 in Pune
  died: 3 March 2010 in Hull
  occupation: printer
  note: He kept bees.
  private note: He owed money.
person eve
  name: Eve Fox
  sex: female
  parents: ida
  born: 9 June 1948 in York
person ida
  name: Ida Fox
  sex: female
  born: 1920
  died: 1999
person una
  name: Una Day
  sex: female
marriage raj and eve
  married: 1975
  divorced: 1990
marriage raj and una
  married: 1995
