person tom
  name: Tom Lee
  sex: male
  born: 2 June 1961 in York
  public note: He has walked the Pennine Way twice.

person mia
  name: Mia Roe
  sex: female
  parents: raj
  born: 1963
  public note: She grows dahlias

person raj
  name: Raj Roe
  sex: male
  born: 1938 in Pune
  note: He is hard of hearing.
  public note: He keeps bees.

marriage tom and mia
  married: 1988 in York

person lucy
  name: Lucy Lee
  sex: female
  parents: tom and mia
  born: 3 May 1994 in Hull
  occupation: teacher
  public note: She plays the cello.
  private note: She failed her driving test.
  note: She lives over a bakery.
  public note:
  public note: Her cat is called Moth.
