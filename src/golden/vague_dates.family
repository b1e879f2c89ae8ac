person ann
  name: Ann Lee
  sex: female
  born: c. 1850 near York
  died: 1921-03-03 at sea
  occupation: innkeeper
  occupation: weaver
person tom
  name: Tom Roe
  sex: male
  born: before June 1848
  died: March 3, 1900?
partnership ann and tom
  began: between 1870 and 1872
  separated: after 1880
