
837839624 6551 12 2 4736
