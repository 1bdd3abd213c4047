truck,reading,temperature
A17,15230,12.5
B02,21950,28.0
C44,8020,41.0
