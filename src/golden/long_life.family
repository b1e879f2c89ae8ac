person sue
  name: Sue Lee
  sex: female
  died: 3 May 2005

person ann
  name: Ann Lee
  parents: sue
  born: 3 May 1890
