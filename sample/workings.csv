date,service,sets,calls
2027-01-05,1A06,170301,Ashby 06:35; Brook End 06:50; Carne 07:15; Dunmere 07:45
2027-01-05,1A09,170301,Dunmere 08:00; Carne 08:30; Brook End 08:55; Ashby 09:10
2027-01-05,1A10,158701; 158702,Ashby 08:05; Brook End 08:20; Carne 08:45
2027-01-05,2D11,158701,Carne 08:55; Dunmere 09:25
2027-01-05,2F11,158702,Carne 09:00; Elver 09:15; Farley Sands 09:40
2027-01-05,1A14,170301,Ashby 09:35; Brook End 09:50; Carne 10:15; Dunmere 10:45
2027-01-05,1A15,158701,Dunmere 09:45; Carne 10:15; Brook End 10:40; Ashby 10:55
2027-01-05,2F14,158702,Farley Sands 10:00; Elver 10:25; Carne 10:40
2027-01-05,1A37,170301,Dunmere 22:00; Carne 22:30; Brook End 22:55; Ashby 23:10
2027-01-05,1A40,170301,Ashby 23:35; Brook End 23:50; Carne 00:15; Dunmere 00:45
2027-01-06,1A01,170301,Dunmere 06:00; Carne 06:30; Brook End 06:55; Ashby 07:10
