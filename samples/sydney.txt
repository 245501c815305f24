Sydney wave heights, 3 January 2021

3.0m |                          * Bondi
     |        *                 o Manly
2.0m |  *           *
     |  o                       o
1.0m |        o
     |                          *
0.0m +--+-----+-----+-----+-----+--------
      06:00 09:00 12:00 15:00 18:00
