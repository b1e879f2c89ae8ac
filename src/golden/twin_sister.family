person abe
  name: Abe Lee
  sex: male
  born: 1850 in Leeds
  died: 1920
  public note: He had a twin sister.
  note: He was the baby of the family.
  public note: His mother sold baby linen
    from a stall in the market.

person tom
  name: Tom Lee
  sex: male
  parents: abe
  born: 1880
  died: 1950
