id,passenger,contact,date,left,journey,kind,details,proof,send_to
C1,Jo Marsh,jo@example.org,2027-01-05,08:00-08:30,Ashby; Carne,umbrella,green; handle like a duck,JM engraved on it,Brook End
C2,Sam Patel,07700 900123,2027-01-05,08:15,Brook End; Carne,brolly,black; folds up,a rib is mended with wire,Carne
C3,Ruth Lindqvist,ruth@example.org,2027-01-05,08:00,Ashby; Carne; Elver,backpack,blue with a yellow zip,book about moths,Elver
C4,Tomos Rhys,07700 900456,2027-01-05,23:30-00:15,Brook End; Carne,violin,in a brown case,rosin kept in a sock,Ashby
C5,Pat Okafor,pat@example.org,2027-01-05,09:30,Ashby; Brook End,scarf,red tartan,,Ashby
C6,Dev Nair,dev@example.org,2027-01-05,08:00,Dunmere; Brook End,umbrella,black; wooden handle,,Dunmere
C7,Mina Cole,mina@example.org,2027-01-05,09:30-10:00,Ashby; Carne,phone,black; cracked,greyhound photo,Carne
C8,Lee Wong,lee@example.org,2027-01-05,08:05,Ashby; Brook End,umbrella,black; folding,,Ashby
C9,Ada Brandt,ada@example.org,2027-01-05,10:00,Farley Sands; Carne,hat,orange bobble,,Farley Sands
