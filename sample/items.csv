id,found,train,station,kind,details,proof
I1,2027-01-05 07:50,1A06,Dunmere,umbrella,green; wooden handle,
I2,2027-01-05 09:42,2F11,Farley Sands,umbrella,green; duck head handle,initials J.M. on the collar
I3,2027-01-05 08:50,1A10,Carne,umbrella,black; folding,
I4,2027-01-05 10:58,1A15,Ashby,umbrella,black; folding,one rib mended with fuse wire
I5,2027-01-05 09:15,1A09,Ashby,umbrella,black; wooden handle,
I6,2027-01-05 10:45,2F14,Carne,rucksack,blue; yellow zips,tin of humbugs; library book on moths
I7,2027-01-05 09:05,,Carne,backpack,black; padded straps,gym towel
I8,2027-01-06 01:30,170301,Dunmere,violin,brown case; orchestra stickers,cake of rosin in a sock
I9,2027-01-05 12:20,,Dunmere,scarf,red tartan; wool,name tape P. Okafor
I10,2027-01-05 10:50,1A14,Dunmere,mobile phone,black; cracked corner,lock screen shows a greyhound
I11,2027-01-05 11:00,1A15,Ashby,carrier bag,blue,two jars of marmalade
I12,2027-01-06 07:15,1A01,Ashby,gloves,grey; leather,darned left thumb
