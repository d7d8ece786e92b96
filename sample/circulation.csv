paper,county,weekday,sunday
Alder Falls Courier,Alder,18000,21000
Alder Falls Courier,Birch,4500,5500
Alder Falls Courier,Harbor,2000,2800
Birchwood Bugle,Birch,9000,0
Birchwood Bugle,Alder,1000,0
Granite Ledger,Granite,31000,36000
Granite Ledger,Summit,7000,9000
Harbor City Star,Harbor,96000,120000
Harbor City Star,Alder,14000,26000
Harbor City Star,Birch,6000,9000
Harbor City Star,Tidewater,4000,5000
Summit Sunday Post,Summit,0,12000
Summit Sunday Post,Granite,0,3000
Tidewater Times,Tidewater,15000,17000
Tidewater Times,Harbor,5000,6000
