job,export_row,kind,entry,date,time,author,waiting_on,days,phrase,copy_of,characters,note,check,days_open,tenant_days,office_days,contractor_days
R-101,2,opened,,2026-03-02,,,office,2,,,,,,,,,
R-101,2,entry,1,2026-03-04,10:05,JS,contractor,5,booked,,156..206,Plumber booked for 09/03/2026.,,,,,
R-101,2,entry,2,2026-03-09,14:30,JS,tenant,7,no access,,113..155,"No access, card left.",,,,,
"R-101","2","entry","3","2026-03-16","09:10","AB","contractor","4","rebooked","","1..69","Tenant rang, rebooked for 19/03/2026 - morning.","a date in this text may be a stamp","","","",""
R-101,2,copy,3,,,,,,,2,70..112,"09/03/2026 14:30 JS: No access, card left.",,,,,
R-101,2,closed,,2026-03-20,,,,,,,,,,18,7,2,9
R-102,3,opened,,2026-03-10,,,office,1,,,,,,,,,
R-102,3,entry,1,2026-03-11,,JS,contractor,7,awaiting quote,,1..48,Boiler cuts out. Awaiting quote.,,,,,
R-102,3,entry,2,2026-03-18,,AB,office,7,quote received,,49..85,"Quote received, £340.",,,,,
R-102,3,entry,3,2026-03-25,,CD,contractor,6,quote approved,,86..111 151..165,See below. Quote approved.,,,,,
"R-102","3","copy","3","","","","","","","2","112..150","> 18/03/2026 AB: Quote received, £340.","","","","",""
R-102,3,still open,,2026-03-31,,,,,,,,,,21,0,8,13
