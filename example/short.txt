transmittal T-1 2026-03-02 Issued for construction
to Acme Builders
to Site Office
sheet A-101 9 Ground floor plan
sheet A-102 1 Upper floors

release A-101 10
split A-102 into A-103 A-104
release A-103 0
release A-104 0
