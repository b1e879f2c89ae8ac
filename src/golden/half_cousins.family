person abe
  name: Abe Lee
  sex: male
person ada
  name: Ada Fox
  sex: female
person una
  name: Una Day
  sex: female
person gus
  name: Gus Lee
  sex: male
  parents: abe and ada
person pa
  name: Pat Lee
  sex: male
  parents: gus
person me
  name: Mia Lee
  sex: female
  parents: pa
person ida
  name: Ida Lee
  sex: female
  parents: abe and una
person jo
  name: Jo Roe
  sex: female
  parents: ida
person hal
  name: Hal Roe
  sex: male
  parents: jo
person kay
  name: Kay Orr
  sex: female
person sam
  name: Sam Roe
  sex: male
  parents: hal and kay
marriage hal and kay
  divorced: yes
