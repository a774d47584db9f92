Job,Opened,Closed,Notes
R-103,01/03/2026,,"Jo Smith (02/03/2026 14:30): Awaiting parts
JS 09/03: No access"
