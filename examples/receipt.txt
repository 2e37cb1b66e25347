               CITY MUSEUM SHOP
               12 Gallery Row
07/01/2027 14:32                  Receipt 1042
----------------------------------------------
Rosetta Stone bookends, resin, pair    45.00 T
  Member discount                      -4.50
Total Eclipse poster                   12.00 T
Postcard                                4.50 T
  3 @ 1.50
----------------------------------------------
SUBTOTAL                               57.00
Sales tax 8%                            4.56
TOTAL                                  61.56
VISA ****4242                          61.56

     Thank you for supporting the museum
