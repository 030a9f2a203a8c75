# Well-known layouts. Copy the ones that you need, and add your archive's own missing-value codes.

[ibm-single]  # System/360, and Data General
bytes = 4
order = big
sign = 31
exponent = 30-24
bias = 64
base = 16
fraction = 23-0
hidden bit = no
point = left

[ibm-double]
bytes = 8
order = big
sign = 63
exponent = 62-56
bias = 64
base = 16
fraction = 55-0
hidden bit = no
point = left

[vax-f]  # and the PDP-11
bytes = 4
order = 2 1 4 3
sign = 31
exponent = 30-23
bias = 128
base = 2
fraction = 22-0
hidden bit = yes
lowest exponent = zero
point = left
missing word = 0x80000000 mask 0xff800000  # the reserved operand

[vax-d]
bytes = 8
order = 2 1 4 3 6 5 8 7
sign = 63
exponent = 62-55
bias = 128
base = 2
fraction = 54-0
hidden bit = yes
lowest exponent = zero
point = left
missing word = 0x8000000000000000 mask 0xff80000000000000  # the reserved operand

[cray-1]
bytes = 8
order = big
sign = 63
exponent = 62-48
bias = 16384
base = 2
fraction = 47-0
hidden bit = no
point = left

[microsoft-single]  # Microsoft Binary Format, as in GW-BASIC
bytes = 4
order = little
sign = 23
exponent = 31-24
bias = 128
base = 2
fraction = 22-0
hidden bit = yes
lowest exponent = zero
point = left

[turbo-pascal-real]
bytes = 6
order = little
sign = 47
exponent = 7-0
bias = 129
base = 2
fraction = 46-8
hidden bit = yes
lowest exponent = zero
point = after-first-bit

[hp-1000]
bytes = 4
order = big
sign = 31 twos-complement
exponent = 7-1
exponent sign = 0 twos-complement
bias = 0
base = 2
fraction = 30-8
hidden bit = no
point = left

[pdp-10]  # a 36-bit word in the low bits of five bytes
bytes = 5
order = big
sign = 35 twos-complement word
exponent = 34-27
bias = 128
base = 2
fraction = 26-0
hidden bit = no
point = left

[burroughs-b5500]
bytes = 6
order = big
sign = 46
exponent = 44-39
exponent sign = 45
bias = 0
base = 8
fraction = 38-0
hidden bit = no
point = right

[ieee-single]
bytes = 4
order = little
sign = 31
exponent = 30-23
bias = 127
base = 2
fraction = 22-0
hidden bit = yes
lowest exponent = subnormal
point = after-first-bit
missing word = 0x7f800000 mask 0x7f800000  # infinities and NaNs
