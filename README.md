# respell
Converts prose between regional spellings, from word families that you supply.
