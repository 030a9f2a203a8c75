# Notes

## Open questions
- Does any archive use a decimal base, or values of more than 8 bytes? The spec normalizes by
  shifts, so a base is taken to be a power of two, and a value to fit one 64-bit lane. Other
  descriptions are refused.
- Do the gauge files have records, such as a time beside each reading, or 36-bit words packed across
  bytes? The spec doesn't say, so a file is taken to be an optional header and then nothing but
  readings, each in whole bytes.
- Did the clerks round or cut off the readings on paper? They're taken to have rounded.

## Rules that must always hold
1. A reading that a double can hold comes out exactly.
2. Any other reading comes out as the nearest double, and a tie goes to the even one.
3. The vector code gives the same bits as the plain version.
4. A missing-value code never becomes a water level.
5. Every reading that wasn't carried over exactly is in the loss report, and no other is.
6. Formats that fit the paper readings equally well are reported as tied, in whatever order they
   were described.
