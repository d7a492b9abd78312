hasty cave 687 1233 0 1080
hasty wild 180 1731 0 1089
room room 3000 0 0 0
room cave 715 0 0 2285
cave cave 2999 0 0 1
cave wild 707 0 0 2293
corridor wild 87 0 2913 0
