stet 55 sha384:26ddffcae810c9e652173bd82c143449b901fbec22662ef3d37be99e9c436ea6b13803723d2f2c6d0cbd96cded67af8a

// All that this program may access. It runs whichever set command and test its caller names, and
// reads the start of each, wherever PATH has it. It also reads /proc.
limits src/main.stet
  may read anything
  may edit $--dir, $--record
  may run anything
  only src/commands may use programs
