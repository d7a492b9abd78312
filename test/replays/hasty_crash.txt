   step  line
      1     2  take                     nothing here
      2     3  while tokens remain      yes
      3     4  if wall ahead            no
    ...
     25     8  take                     nothing here
     26     3  while tokens remain      yes
     27     4  if wall ahead            no
     28     7  move                     to H1
     29     8  take                     nothing here
     30     3  while tokens remain      yes
     31     4  if wall ahead            yes
     32     5  turn right               faces south
=>   33     7  move                     CRASH

      1 | # This worked on the example!
      2 | take
      3 | while tokens remain
      4 |   if wall ahead
      5 |     turn right
      6 |   end
=>    7 |   move
      8 |   take
      9 | end
