person piet
  name: Piet /van der Berg/
  sex: male
  died: yes
person ann
  name: Ann Lee née Smith
  sex: female
  died: yes
person zoe
  name: Zoë Éloi
  sex: female
  parents: piet and ann
person john
  name: John Lee Jr.
  sex: male
  parents: piet and ann
  died: yes
