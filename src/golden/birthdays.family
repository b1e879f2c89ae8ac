person ann
  name: Ann Lee
  sex: female
  born: 17 March 1994
  public note: She was born on March seventeen, nineteen ninety-four.
  public note: Her birthday is St Patrick's Day.
  public note: She turned 21 on 17 March 2015.
  public note: DOB 17.iii.94.
  public note: She plays the cello.
  public note: She sells baby linen.
