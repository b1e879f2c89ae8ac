person lucy
  name: Lucy Lee
  sex: female
  parents: mia
person mia
  name: Mia Roe
  sex: female
  parents: eve
person eve
  name: Eve Fox
  sex: female
  parents: ida
person ida
  name: Ida Fox
  sex: female
person una
  name: Una Fox
  sex: female
  parents: ida and joe
person joe
  name: Joe Fox
  sex: male
person raj
  name: Raj Roe
  sex: male
adoption mia by una and raj
  adopted: 1985
