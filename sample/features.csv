feature,kind
Ask Aunt Odile,column
Barnacle Bay,comic
Capitol Notebook,column
Dewey & Decimal,comic
Dollars and Sense,column
Gravel Road,comic
Marmalade,comic
Night Shift,comic
Second Helpings,column
Sir Loin of Beef,comic
The Patient Gardener,column
Under the Hood,column
