transmittal T-0041 2026-03-02 Issued for comment
to City Planning
sheet A-101 B Ground floor plan
sheet A-102 A Upper floors

transmittal T-0042 2026-09-14 Issued for construction
to Acme Builders
to Site Office
sheet A-101 9
sheet A-102 1
sheet A-105 0 Canopy

transmittal T-0043 2026-10-05 Issued for fabrication
to Northern Steel
sheet A-101 10
sheet S-201 2 Roof framing

# The upper floors outgrew one sheet, and the canopy was dropped.
split A-102 into A-102a A-102b
release A-102a 0
release A-102b 0
withdraw A-105

# Only half of the roof has been approved.
split S-201 into S-202 S-203
release S-202 0
release S-203 C
