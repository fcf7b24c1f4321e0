turnout,change_ls,wanted
Tail End,200,2027-06-14 08:00
Tail End,-200,2027-06-15 08:00
Orchard,150,2027-06-14 06:00
Baker Ditch,-85,2027-06-14 18:00
