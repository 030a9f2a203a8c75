# The computers that may have written weir.dat. The gauge logged -999.9 when its float was stuck.

[vax-f]
bytes = 4
order = 2 1 4 3
sign = 31
exponent = 30-23
bias = 128
base = 2
fraction = 22-0
hidden bit = yes
lowest exponent = zero
point = left
missing word = 0x80000000 mask 0xff800000
missing value = -999.9

[vax-d]
bytes = 8
order = 2 1 4 3 6 5 8 7
sign = 63
exponent = 62-55
bias = 128
base = 2
fraction = 54-0
hidden bit = yes
lowest exponent = zero
point = left
missing word = 0x8000000000000000 mask 0xff80000000000000
missing value = -999.9

[ibm-single]
bytes = 4
order = big
sign = 31
exponent = 30-24
bias = 64
base = 16
fraction = 23-0
hidden bit = no
point = left
missing value = -999.9
