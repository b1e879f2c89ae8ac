person abe
  name: Abe Lee
  sex: male
person bea
  name: Bea Lee
  sex: female
  parents: abe
  born: 1832
person al
  name: Al Lee
  sex: male
  parents: abe
  born: 1830
person di
  name: Di Roe
  sex: female
  parents: bea
person cy
  name: Cy Lee
  sex: male
  parents: al
person eve
  name: Eve Lee
  sex: female
  parents: di and cy
  born: 1890
marriage cy and di
  married: 1888
