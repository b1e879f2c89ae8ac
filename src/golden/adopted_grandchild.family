person ann
  name: Ann Lee
  sex: female
person bo
  name: Bo Lee
  sex: male
  parents: ann
person di
  name: Di Lee
  sex: female
  parents: bo
  born: 2012
person cy
  name: Cy Lee
  sex: male
  born: 2010
adoption cy by bo
