Job,Address,Opened,Closed,Notes
R-101,4 Mill Lane,02/03/2026,20/03/2026,"16/03/2026 09:10 AB: Tenant rang, rebooked for
19/03/2026 - morning.
09/03/2026 14:30 JS: No access, card left.
09/03/2026 14:30 JS: No access, card left.
04/03/2026 10:05 JS: Plumber booked for 09/03/2026."
R-102,17 Park Road,10/03/2026,,"11/03/2026 JS: Boiler cuts out. Awaiting quote.
18/03/2026 AB: Quote received, £340.
25/03/2026 CD: See below.
> 18/03/2026 AB: Quote received, £340.
Quote approved."
