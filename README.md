# mixedunits

Arithmetic in units that don't go by tens, such as pounds, shillings and pence.
