# ends

Gives the first digits, last digits and length of numbers that are too large to write out.
