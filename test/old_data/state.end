
291637369 5992 9 2 4736
