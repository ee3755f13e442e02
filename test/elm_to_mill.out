Riders from Elm
         to Mill

Smallest possible: 1
Largest possible:  3

That's out of 13 riders on 2 runs, 1 of them repaired.
Other repairs, just as small, may give other answers.

== Repairs ==

Run pm: 1 change
#  Stop  Count  Counted  Repaired
3  Oak   on           1         0

== Trips that give the smallest answer, 1 ==

Run am: 1 of 8 riders
#  From  #  To    Riders  Asked
1  Elm   2  Oak        2
1  Elm   3  Mill       1  yes
1  Elm   4  Park       2
2  Oak   3  Mill       3

Run pm: 0 of 5 riders
#  From  #  To    Riders  Asked
1  Park  2  Mill       1
1  Park  3  Oak        2
1  Park  4  Elm        1
2  Mill  4  Elm        1

== Trips that give the largest answer, 3 ==

Run am: 3 of 8 riders
#  From  #  To    Riders  Asked
1  Elm   2  Oak        2
1  Elm   3  Mill       3  yes
2  Oak   3  Mill       1
2  Oak   4  Park       2

Run pm: 0 of 5 riders
#  From  #  To    Riders  Asked
1  Park  2  Mill       1
1  Park  3  Oak        2
1  Park  4  Elm        1
2  Mill  4  Elm        1
