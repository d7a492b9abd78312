cave-crashes-many 4263309 8518536 0 7218155
cave-leaves-few 19283633 0 716367 0
cave-loops-all 0 0 0 20000000
cave-loops-few 19533546 0 0 466454
cave-right-choices 20000000 0 0 0
cave-right-left-hand 20000000 0 0 0
cave-right-patient 20000000 0 0 0
corridor-crashes-many 6158932 11476804 2364264 0
corridor-leaves-last 11388872 0 8611128 0
corridor-loops-many 9718712 0 0 10281288
corridor-right-careful 20000000 0 0 0
corridor-right-counted 20000000 0 0 0
room-crashes-many 5161032 14838968 0 0
room-leaves-most 564081 0 19435919 0
room-loops-most 537402 0 0 19462598
room-right-snake 20000000 0 0 0
room-right-sweep 20000000 0 0 0
wild-crashes-most 743216 2823850 0 16432934
wild-leaves-most 1664193 0 18335807 0
wild-loops-most 6237876 0 0 13762124
wild-loops-wandering 4781861 0 0 15218139
