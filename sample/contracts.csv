contract,feature,paper,editions,starts,ends,exclusive,limit
C-101,Barnacle Bay,Harbor City Star,both,2024-01-01,2029-12-31,both,15
C-102,Barnacle Bay,Granite Ledger,both,2025-06-01,,both,20
C-103,Marmalade,Harbor City Star,both,2022-09-01,,sunday,10
C-104,Gravel Road,Birchwood Bugle,weekday,2026-03-01,2027-02-28,weekday,25
C-105,Night Shift,Birchwood Bugle,weekday,2027-09-01,2029-08-31,weekday,25
C-106,Ask Aunt Odile,Harbor City Star,both,2020-01-01,,none,
C-107,Ask Aunt Odile,Tidewater Times,weekday,2023-05-01,,none,
C-108,Capitol Notebook,Birchwood Bugle,weekday,2025-04-01,2027-03-31,weekday,20
C-109,Capitol Notebook,Harbor City Star,both,2027-04-01,2030-03-31,both,12.5
C-110,Dewey & Decimal,Alder Falls Courier,both,2026-01-01,2028-12-31,both,20
C-111,Dollars and Sense,Tidewater Times,weekday,2026-07-01,2028-06-30,weekday,10
C-112,Second Helpings,Tidewater Times,sunday,2025-04-15,2027-04-14,sunday,10
C-113,Sir Loin of Beef,Summit Sunday Post,sunday,2026-01-01,,sunday,30
C-114,Under the Hood,Harbor City Star,weekday,2021-01-01,2025-12-31,weekday,5
