
4154355091 335 9 1 15
