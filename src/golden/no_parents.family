person lucy
  name: Lucy Lee
  sex: female
  born: 2014
