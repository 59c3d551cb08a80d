# Second round
ignore {lem:lower} {lem:upper} it only borrows the method
declare {cor:primes} {conj:gaps} the section's opening assumes it
accept {lem:tail} evident
