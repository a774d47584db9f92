Job,Opened,Closed,Notes
R-104,01/03/2026,,02/03/2026 JS: Awaiting parts.<br>09/03/2026 AB: No access.<br/>16/03/2026 JS: Booked.
