title: Lee & <Roe>
person ann
  name: Ann Lee
  sex: female
  born: 3 May 1930
  died: 2 May 2000
  note: She ran Lee & Sons.
  private note: She drank.
person bo
  name: Bo Lee
  sex: male
  parents: ann
  born: 17 March 1964 in Leeds
  public note: He is stubborn, and lives in Bornéo.
  public note: He turned 21 on 19850317.
