student,wants,avoids
Li Wei,L01;C01;L02,River College
